// Why two stores that differ only in their stamps have the same versions.
part of privacy

proof fn texts_agree(a: State, b: State, id: Text) {
  require differ_only_in_stamps(a, b)
  claim if a.copies.row(id) is not none {
    a.texts.row(id) is some(ours)
      and b.texts.row(id) is some(theirs)
      and is_stamped(a.templates, ours) == is_stamped(b.templates, theirs)
      and version_of(a.templates, ours) == version_of(b.templates, theirs)
  }

  if b.texts.row(id) is some(theirs) { only_confirmed_count(a.templates, b.templates, theirs) }
}

proof fn members_agree(a: State, b: State, paper: PaperId, members: [Member]) {
  require differ_only_in_stamps(a, b), versions.are_members(a, paper, members)
  claim versions.are_members(b, paper, members)

  prove every member in members { versions.has_right_finding(b, member) } by {
    texts_agree(a, b, member.copy_id)
  }
}

proof fn listings_agree(a: State, b: State, paper: PaperId, members: [Member], found: [Version]) {
  require differ_only_in_stamps(a, b), versions.are_members(a, paper, members)
  require every version in found {
    version.members.size > 0 and every member in version.members { members.has(member) }
  }

  claim found.map(version => papers.view(a, version))
    == found.map(version => papers.view(b, version))

  prove every version in found { papers.view(a, version) == papers.view(b, version) }
}

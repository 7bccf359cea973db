// Why two stores that differ only in their stamps have the same versions.
part of privacy

proof fn texts_agree(a: State, b: State, id: Text) {
  require differ_only_in_stamps(a, b)
  claim if a.copies.row(id) is not none {
    a.texts.row(id) is some(ours)
      and b.texts.row(id) is some(theirs)
      and is_stamped(a.templates, ours) == is_stamped(b.templates, theirs)
      and version_of(a.templates, ours) == version_of(b.templates, theirs)
  }

  if b.texts.row(id) is some(theirs) { only_confirmed_count(a.templates, b.templates, theirs) }
}

proof fn copies_agree(a: State, b: State, paper: PaperId, copies: [ExaminedCopy]) {
  require differ_only_in_stamps(a, b), versions.are_examined_copies(a, paper, copies)
  claim versions.are_examined_copies(b, paper, copies)

  prove every examined in copies { versions.has_right_finding(b, examined) } by {
    texts_agree(a, b, examined.copy_id)
  }
}

proof fn listings_agree(
  a: State,
  b: State,
  paper: PaperId,
  copies: [ExaminedCopy],
  found: [Version],
) {
  require differ_only_in_stamps(a, b), versions.are_examined_copies(a, paper, copies)
  require every version in found {
    version.copies.size > 0 and every examined in version.copies { copies.has(examined) }
  }

  claim found.map(version => papers.view(a, version))
    == found.map(version => papers.view(b, version))

  prove every version in found { papers.view(a, version) == papers.view(b, version) }
}

// Runs the server beside a plain model of SPEC.md, which calls none of the server's code.
import server/scenarios { anonymous, kill, start, wait }
import ./scene { admin, moths, send_copy, with_server }

// Texts of one revision differ only in spacing.
table Body  | revision: Int | text: Str {
  first     | 1             | "We caught 12 moths.\nThe end."
  reflowed  | 1             | "We  caught\r\n12 moths. The end. "
  corrected | 2             | "We caught 13 moths.\nThe end."
}

table Publisher | pattern: Str                        | wording: Str {
  wiley         | `Downloaded by {text} on {numeric}` | "Downloaded by READER on 3 May 2026"
  ieee          | `Licensed to {text}.`               | "Licensed to READER."
}

type Reader = ann | bo
data Stamp { publisher: Publisher, reader: Reader }
data Sent { body: Body, stamp: Stamp? }
data Stored { id: Text, file: Text, sent: Sent }

type Step = upload(Sent) | confirm(Publisher) | reject(Publisher) | remove_oldest | pause | restart

type Model { copies: List<Stored> = [], confirmed: List<Publisher> = [] }

fn Sent.pages(self) -> List<Text> {
  stamp = @stamp else return [@body.text]
  [@body.text, stamp.publisher.wording.replace("READER", stamp.reader.name)]
}

fn Model.is_stamped(self, sent: Sent) -> Bool {
  sent.stamp is some(stamp) and @confirmed.has(stamp.publisher)
}

fn Model.what_remains(self, sent: Sent) -> (Int, Stamp?) {
  (sent.body.revision, if @is_stamped(sent) { none } else { sent.stamp })
}

fn Model.expect_same_as_server(self) {
  paper = anonymous().get(moths)
  if @copies.is_empty() {
    expect paper.status() == 404
    return
  }

  var texts = List<(Int, Stamp?)>()
  for stored in @copies { _ = texts.push_unique(@what_remains(stored.sent)) }
  expect paper.int_at("versions.size") == texts.size

  for i, text in texts {
    group = @copies.filter(stored => @what_remains(stored.sent) == text)
    clean = group.filter(stored => not @is_stamped(stored.sent))
    expect paper.int_at("versions.{i}.copies") == group.size
    expect paper.int_at("versions.{i}.stamped_copies") == group.size - clean.size

    download = anonymous().get("{moths}/versions/{paper.text_at("versions.{i}.id")}/file")
    match clean.first() {
      some(original) => expect download.body == original.file
      none => expect download.text_at("error") == "no_clean_copy"
    }
  }
}

test "after every step, readers get what the model says" (steps: List<Step>) with scenarios {
  set_time_limit(5m)
  with_server(() => {
    curator = admin()
    var model = Model {}
    for number, step in steps {
      match step {
        :upload(sent) => {
          file = "file {number}"
          id = send_copy(curator, file, sent.pages()).text_at("id")
          model.copies.push(Stored { id, file, sent })
        }
        :confirm(publisher) => {
          _ = scene.confirm(curator, publisher.pattern)
          model.confirmed.push(publisher)
        }
        :reject(publisher) => {
          id = scene.propose(curator, publisher.pattern).text_at("id")
          expect curator.post("/templates/{id}/reject", "").status() == 200
          model.confirmed.retain(other => other != publisher)
        }
        :remove_oldest => if not model.copies.is_empty() {
          expect curator.delete("/copies/{model.copies.remove(0).id}").status() == 204
        }
        :pause => wait(2s)
        :restart => {
          kill()
          start([])
        }
      }

      model.expect_same_as_server()
    }
  })
}

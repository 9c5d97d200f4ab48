// Tests the names that people, vessels and certificates may have.
import json
import keys { KeyChecks }
import random
import sql
import server/scenarios { Reply }
import ./scenes {
  add_certificate, add_numbered, before_staff_keys, chars_with, fake_keys, ignorables, in_all,
  office, refused_field, signed_in, with_old_rows, with_server,
}

with scenarios
with Keys, KeyChecks = fake_keys()

// Sends this text as each name that the service saves, and as a staff number. Each reply comes with
// the field that had it.
fn send_as_each_name(text: Str, certificate: Int) -> List<(Text, Reply)> {
  person = json.object().put("staff_number", "no. {Random.below(1 << 60)}").put("name", text)
  named = json.object().put("name", text).put("requirements", [in_all]).finish()
  [
    ("name", office().post("/people", person.put("role", "engineer").finish())),
    ("staff_number", add_numbered(text)),
    ("name", office().post("/vessels", json.object().put("name", text).finish())),
    ("name", office().post("/certificates", named)),
    ("name", office().put("/certificates/{certificate}", named)),
  ]
}

test "a blank name or staff number is refused, and any other is shown as it was typed" {
  with_server(() => {
    certificate = add_certificate([in_all])
    for blank in ["   ", "\u{a0}", "\u{200b}"] {
      for (field, reply) in send_as_each_name(blank, certificate) {
        expect refused_field(reply) == "400 {field}"
      }
    }

    for name in [" Ann ", "李"] {
      for (field, reply) in send_as_each_name(name, certificate) {
        expect reply.text_at(field) == name
      }
    }
  })
}

// Every route reads a name or a staff number as this type.
test "a text is a Name just if it has something to see, whatever blanks are around that" {
  blanks = chars_with("White_Space") + ignorables
  var rng = random.new(0)
  for blank in blanks {
    var text = "{blank}"
    for _ in 0..rng.below(4) { text.push_char(blanks[rng.below(blanks.size)]) }
    expect Name.of(text) is none and Name.of(" {blank}\u{200b}") is none

    seen = ['a', '-', '0', '李', '\u{1f6a2}'][rng.below(5)]
    for name in ["{seen}{text}", "{text}{seen}", "{text}{seen}{text}"] {
      expect Name.of(name) == name
    }
  }
}

test "blank names that were already saved are still shown" {
  rows: Sql = """
    insert into person (staff_number, name, role) values (' ', '   ', 'engineer');
    insert into vessel (name) values ('   ');
    insert into certificate (name) values ('   ');
    insert into requirement values (1, 1, 30, 'third', 3000, 0, 0, 100, 30, null)
    """
  with_old_rows(before_staff_keys, rows, () => {
    ann = signed_in(2, "ann")
    expect ann.client.get("/me").text_at("staff_number") == " "
    expect ann.submit(1, -9, -1).text_at("engineer_name") == "   "
    expect ann.client.get("/certificates/1/progress/2").text_at("engineer.name") == "   "
    for list in ["/vessels", "/certificates"] {
      expect ann.client.get(list).text_at("items.0.name") == "   "
      expect ann.client.get("{list}/1").text_at("name") == "   "
    }
  })
}

// Scenes of adding people, and of their tokens.
import keys { KeyChecks }
import random
import tasks
import unicode
import server/scenarios { TestClient, anonymous }
import server/test_db
import ./scenes {
  add_engineer, add_numbered, before_keys_ignored_dashes, before_staff_keys, char_at, chars_with,
  database_accepts, fake_keys, ignorables, office, person_json, refusal, with_old_rows, with_server,
  with_token,
}

with scenarios
with Keys, KeyChecks = fake_keys()

// ## Staff numbers

test "the office adds each person once" {
  with_server(() => {
    expect anonymous().post("/people", person_json("ann")).status() == 401
    expect office().post("/people", person_json("ann")).text_at("name") == "ann"
    expect office().post("/people", person_json("ann")).text_at("code") == "staff_number_taken"
  })
}

test "a staff number that's typed again in another way gives no second account to attest from" {
  with_server(() => {
    expect add_numbered("E-17").status() == 201
    for again in ["e-17", "E-17 "] { expect add_numbered(again).status() == 409 }
  })
}

test "a staff number that's pasted with invisible marks or another dash gives no second account" {
  with_server(() => {
    for number in ["E-3", "E-17é"] { expect add_numbered(number).status() == 201 }
    for again in [
      "\u{202a}E-3\u{202c}",
      "\u{202d}E-3\u{202c}",
      "\u{2066}E-3\u{2069}",
      "E-3\u{fe0f}",
      "E-3\u{3164}",
      "E\u{2011}3",
      "e\u{2013}3",
      "E\u{2212}3",
      "E-17e\u{200b}\u{301}",
    ] {
      expect refusal(add_numbered(again)) == "409 staff_number_taken"
    }

    // U+0415 is a Cyrillic letter that looks like E.
    for other in ["E3", "E-03", "E-17e", "\u{415}-3", "E\u{2013}4"] {
      added = add_numbered(other)
      expect added.status() == 201 and added.text_at("staff_number") == other
    }

    expect refusal(add_numbered("E-4")) == "409 staff_number_taken"
  })
}

// No two of these are the same, however they're typed.
const staff_numbers: List<Text> = ["E-17", "E-1 7", "E-170", "É-17", "Ø-17", "Ж-17", "1-23", "12-3"]

// What comes along unseen when a number is pasted from a spreadsheet or a web page.
const unseen: List<Text> = [
  "",
  " ",
  "  ",
  "\t",
  "\r\n",
  "\u{a0}",
  "\u{3000}",
  "\u{200b}",
  "\u{feff}",
]

const dashes: List<Char> = chars_with("Dash_Punctuation") + ['\u{2212}']

fn retype(edit rng: random.Rng, number: Str) -> Text {
  cased = if rng.below(2) == 0 { unicode.lower(number) } else { copy number }
  accented = if rng.below(2) == 0 { unicode.nfd(cased) } else { cased }
  padded = "{unseen[rng.below(unseen.size)]}{accented}{unseen[rng.below(unseen.size)]}"
  var typed = ""
  for char in padded.chars {
    if rng.below(4) == 0 { typed.push_char(ignorables[rng.below(ignorables.size)]) }
    is_swapped = char == '-' and rng.below(2) == 0
    typed.push_char(if is_swapped { dashes[rng.below(dashes.size)] } else { char })
  }

  typed
}

test "each staff number gets one account, however it's typed" {
  seed = each(0..8)
  with_server(() => {
    var rng = random.new(seed), added = Set<Text>()
    for _ in 0..40 {
      number = staff_numbers[rng.below(staff_numbers.size)]
      typed = retype(edit rng, number)
      if added.add(number) {
        expect add_numbered(typed).text_at("staff_number") == typed
      } else {
        expect add_numbered(typed).text_at("code") == "staff_number_taken"
        expect not database_accepts(
          "insert into person (staff_number, name, role) values ({typed}, 'Ann', 'engineer')"
        )
      }
    }
  })
}

// Returns those of these numbers that the database would give an account, and gives them none.
fn still_free(numbers: [Text]) -> List<Text> {
  with db.Pool = db.new_pool(), db.Db = test_db.of_scene() {
    db.transaction(tx => {
      added = tx.execute_all<Text>("""
        insert into person (staff_number, name, role)
        select unnest({numbers}::text[]), 'Ann', 'engineer'
        on conflict do nothing returning staff_number
        """)
      tx.rollback()
      added
    })
  }
}

test "no invisible character or dash in Unicode makes a staff number another one, wherever it is" {
  with_server(() => {
    expect add_numbered("é-1 7").status() == 201
    for (front, back) in [
      ("", " é-1 7"),
      ("e", "\u{301}-1 7"),
      ("é", "-1 7"),
      ("é-1 ", " 7"),
      ("é-1 7 ", ""),
    ] {
      expect still_free(ignorables.map(char => "{front}{char}{back}")) == []
    }

    // The last two are the minus sign in superscript and in subscript.
    expect still_free((dashes + ['\u{207b}', '\u{208b}']).map(dash => "é{dash}1 7")) == []

    // Only the small letter has a form with its accent built in.
    expect add_numbered("J\u{30c}-1").status() == 201
    expect still_free(["j\u{200b}\u{30c}-1"]) == []
  })
}

test "the characters next to those in Unicode still tell staff numbers apart" {
  with_server(() => {
    for number in ["E-17", "E17"] { expect add_numbered(number).status() == 201 }
    special = Set.of((ignorables + dashes).map(char => Int(char)))
    for code in special {
      for next in [code - 1, code + 1] {
        if not special.has(next) { expect still_free(["E{char_at(next)}17"]).size == 1 }
      }
    }
  })
}

test "when several clerks add the same person at once, only one succeeds" {
  with_server(() => {
    statuses = tasks.map_index(3, i => add_numbered(["E-17", "e-17", " E-17"][i]).status())
    expect statuses.sorted() == [201, 409, 409]
  })
}

test "second accounts from before staff numbers had keys are kept and marked" {
  people: Sql = """
    insert into person (staff_number, name, role)
    values ('E-17', 'Ann', 'engineer'), ('E-3', 'Cy', 'engineer'), ('e-17 ', 'Ann', 'engineer')
    """
  with_old_rows(before_staff_keys, people, () => {
    expect office().get("/people").int_at("items.size") == 4
    expect test_db.rows("select staff_number from person where is_second_account") == [["e-17 "]]
    for again in ["e-17", "e-17 ", "e-3"] { expect add_numbered(again).status() == 409 }
  })
}

test "accounts that already repeat a number with other dashes or invisible marks still work" {
  people: Sql = """
    insert into person (staff_number, name, role) values ('E-3', 'Cy', 'engineer'),
      (U&'E\\20113', 'Cy', 'engineer'), (U&'\\202aE-3\\202c', 'Cy', 'engineer'),
      ('E-17', '   ', 'engineer');
    update person set token_hash = sha256(('the token of person ' || id)::bytea) where id > 1
    """
  with_old_rows(before_keys_ignored_dashes, people, () => {
    listed = office().get("/people")
    for at, number in ["E-3", "E\u{2011}3", "\u{202a}E-3\u{202c}", "E-17"] {
      expect listed.text_at("items.{at + 1}.staff_number") == number
      me = with_token("holder", "the token of person {at + 2}").get("/me")
      expect me.body == listed.json_at("items.{at + 1}")
    }

    expect listed.text_at("items.4.name") == "   "
    expect refusal(add_numbered("E\u{2013}3")) == "409 staff_number_taken"
    expect test_db.rows("select id from person where is_second_account order by id")
      == [["3"], ["4"]]
  })
}

// ## Tokens

test "only the office hands out tokens, and each works until it's replaced or revoked" {
  with_server(() => {
    ann = add_engineer("ann")
    path = "/people/{ann.id}/token"
    expect ann.client.get("/me").text_at("name") == "ann"
    expect ann.client.post(path, "").status() == 403 and ann.client.get("/people").status() == 403
    expect office().get("/people").int_at("items.size") == 2

    renewed = with_token("ann", office().post(path, "").text_at("token"))
    expect ann.client.get("/me").status() == 401 and renewed.get("/me").status() == 200
    expect office().delete(path).status() == 204
    expect renewed.get("/me").status() == 401
  })
}

test "the office isn't told that ADMIN_TOKEN is revoked while it still works" {
  with_server(() => {
    for reply in [office().delete("/people/1/token"), office().post("/people/1/token", "")] {
      expect reply.status() == 409 and reply.text_at("code") == "admin_token"
    }

    expect office().get("/me").status() == 200
  })
}

test "the admin has no token but ADMIN_TOKEN, even if one was stored before" {
  tokens: Sql = """
    insert into person (staff_number, name, role) values ('E-17', 'Ann', 'engineer');
    update person set token_hash = sha256(name::bytea)
    """
  with_old_rows(before_staff_keys, tokens, () => {
    expect test_db.rows("select name from person where token_hash is not null") == [["Ann"]]
    expect not database_accepts("update person set token_hash = sha256('new') where id = 1")
    expect database_accepts("update person set token_hash = sha256('new') where id = 2")
  })
}

// A token that someone has been given, and whether the office's replies say that it should work.
data Issued { person: Int, client: TestClient, is_current: Bool = true }

test "everyone's tokens work just as the office was told, whatever it replaces or revokes" {
  seed = each(0..4)
  with_server(() => {
    clerk = `{"staff_number":"O-2","name":"Di","role":"office"}`
    for person in [clerk, person_json("ann")] {
      expect office().post("/people", person).status() == 201
    }

    var rng = random.new(seed), issued: List<Issued> = [Issued { person: 1, client: office() }]
    for _ in 0..12 {
      (person, is_replacing) = (1 + rng.below(3), rng.below(3) > 0)
      path = "/people/{person}/token"
      reply = if is_replacing { office().post(path, "") } else { office().delete(path) }
      if person != 1 {
        expect reply.status() == if is_replacing { 201 } else { 204 }
      }

      if reply.status() < 300 {
        for edit token in issued {
          if token.person == person { token.is_current = false }
        }

        if is_replacing {
          issued.push(Issued { person, client: with_token("holder", reply.text_at("token")) })
        }
      }

      for token in issued {
        me = token.client.get("/me")
        expect me.status() == if token.is_current { 200 } else { 401 }
        if token.is_current { expect me.int_at("id") == token.person }
      }
    }
  })
}

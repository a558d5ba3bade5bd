import json
import keys
import server/scenarios
import ../scenes { Shop, admin, with_shop }

with scenarios
with Keys, keys.KeyChecks = scenes.fake_keys()

// Sends the text as a new account's name, a corrected name, a part's number and a serial.
fn Shop.try_everywhere(self, text: Str, is_taken: Bool) {
  quoted = json.quote(text)
  sheet = "\{\"serial\":{quoted},\"reference\":\"-\",\"results\":[{scenes.burrs("passed")}]}"
  for (field, reply) in [
    ("name", admin().post("/accounts", "\{\"name\":{quoted},\"roles\":[]}")),
    ("name", scenes.rename(scenes.writer_id, text)),
    ("number", @engineer.post("/parts", "\{\"number\":{quoted},\"name\":\"-\"}")),
    ("serial", @inspector.post("/parts/1/revisions/1/submissions", sheet)),
  ] {
    if is_taken {
      expect reply.status() is 200 | 201
    } else {
      expect reply.status() == 400 and reply.text_at("field") == field
    }
  }
}

test "a name, a part's number and a serial can't look blank, or break a line" {
  with_shop(shop => {
    for text in ["\u{200b}", "---", "A\nB"] { shop.try_everywhere(text, is_taken: false) }
    for text in ["李", "Ivy Chen-Müller", "7"] { shop.try_everywhere(text, is_taken: true) }
    expect scenes.revise(shop.engineer, 2, scenes.bracket_plan.replace("T-1", "-")).status() == 201
  })
}

test "those that were stored before that rule can still be read and found" {
  scenes.with_rows_from(:before_drafts, scenes.signed_before_drafts, () => {
    writer = scenes.sign_in("Blank", scenes.writer_id)
    for listed in [admin().get("/accounts"), writer.get("/people")] {
      expect listed.text_at("items.2.name") == "\u{200b}"
    }

    for path in ["/parts", "/parts?number=---"] {
      expect writer.get(path).text_at("items.0.number") == "---"
    }

    expect writer.get("/parts/1/submissions/1").text_at("submission.serial") == "---"
    scenes.set_roles(scenes.writer_id, [])
    expect scenes.rename(scenes.writer_id, "Walt").status() == 200
  })
}

const letters_and_digits: Str = "xßǅʰ李ع7٣"

// The last four are Hangul's fillers, which Unicode calls letters though nothing is drawn for them.
const other_characters: Str =
  "-€🔩\u{301}\u{ad}\u{200b}\u{200c}\u{200f}\u{2800}\u{feff}\u{115f}\u{1160}\u{3164}\u{ffa0}"

const controls: Str = "\u{0}\t\n\r\u{1b}\u{7f}\u{85}\u{9f}\u{2028}\u{2029}"

test "each is taken just if it has a letter or a digit to see, and no control character" {
  with_shop(shop => {
    for c in letters_and_digits.chars { shop.try_everywhere("{c}", is_taken: true) }
    for c in other_characters.chars {
      shop.try_everywhere("{c}", is_taken: false)
      shop.try_everywhere("{c}A{c}", is_taken: true)
    }

    for c in controls.chars {
      for text in ["{c}A", "A{c}B", "A{c}"] { shop.try_everywhere(text, is_taken: false) }
    }
  })
}

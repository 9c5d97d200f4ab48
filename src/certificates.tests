// Scenes of entering a certificate's requirements, and of those that are refused.
import keys { KeyChecks }
import sql
import server/scenarios
import ./scenes {
  Crew, add_engineer, before_staff_keys, certificate_json, fake_keys, in_all, office, on, recently,
  refused_field, set_power, stop, with_old_rows, with_server,
}

with scenarios
with Keys, KeyChecks = fake_keys()

test "the office enters, replaces and removes a certificate's requirements" {
  with_server(() => {
    ann = add_engineer("ann")
    path = "/certificates/{scenes.add_certificate([in_all, recently])}"
    expect ann.client.get(path).json_at("requirements") == json.encode([in_all, recently])
    expect ann.client.put(path, certificate_json([recently])).status() == 403
    expect office().put(path, certificate_json([recently])).status() == 200
    expect ann.client.get(path).json_at("requirements") == json.encode([recently])
    expect ann.client.get("/certificates").int_at("items.size") == 1

    expect office().delete(path).status() == 204 and ann.client.get(path).status() == 404
    expect office().put(path, certificate_json([recently])).status() == 404
  })
}

test "requirements that make no sense are refused" {
  with_server(() => {
    expect office().post("/certificates", certificate_json([])).status() == 400
    for bad in [
      Requirement { ..in_all, days: 0 },
      Requirement { ..in_all, window_days: 99 },
      Requirement { ..in_all, part_power_kw: 3001 },
    ] {
      expect office().post("/certificates", certificate_json([bad])).status() == 400
    }
  })
}

// ## Fields that may be left out

// A requirement as the office types it, with only the fields that it has to have.
const thirty_days: List<Text> = [
  `"days":30`,
  `"min_rank":"third"`,
  `"full_power_kw":3000`,
  `"dock_percent":100`,
  `"dock_cap_days":10`,
]

fn typed_certificate(requirements: [List<Text>]) -> Text {
  objects = requirements.map(members => "\{{members.join(",")}}")
  "\{\"name\":\"Second Engineer\",\"requirements\":[{objects.join(",")}]}"
}

fn thirty_days_with(members: [Text]) -> List<Text> { thirty_days + members }

test "a share for part power has to say from what power, even if that's 0" {
  with_server(() => {
    crew = Crew([in_all])
    (path, half) = ("/certificates/{crew.certificate}", `"part_power_percent":50`)
    expect refused_field(office()
        .post("/certificates", typed_certificate([thirty_days_with([half])])))
      == "400 requirements[0].part_power_kw"
    expect refused_field(office()
        .put(path, typed_certificate([thirty_days, thirty_days_with([half])])))
      == "400 requirements[1].part_power_kw"
    expect office().get(path).json_at("requirements") == json.encode([in_all])

    null_power = typed_certificate([thirty_days_with([`"part_power_kw":null`])])
    expect refused_field(office().put(path, null_power)) == "400 requirements[0].part_power_kw"

    allowed: List<List<Text>> = [
      [],
      [`"part_power_percent":0`],
      [`"part_power_kw":750`],
      [`"window_days":null`],
    ]
    for members in allowed {
      expect office().post("/certificates", typed_certificate([thirty_days_with(members)])).status()
        == 201
    }

    any_engine = typed_certificate([thirty_days_with([`"part_power_kw":0`, half])])
    certificate = office().post("/certificates", any_engine).int_at("id")
    expect set_power(crew.vessel, on("2000-01-01"), 0).status() == 204
    _ = crew.serve(-60, -1)
    expect Crew { ..copy crew, certificate }.progress().json_at("requirements.0.sea_days")
      == "30.00"
  })
}

test "whichever fields are left out, no engine earns credit below a power that the office typed" {
  with_server(() => {
    crew = Crew([in_all], kw: 749)
    _ = stop(crew.vessel, -10, -1)
    _ = crew.serve(-20, -1)

    optional: List<Text> = [`"part_power_kw":750`, `"part_power_percent":1`, `"window_days":90`]
    fields = thirty_days + optional
    for left_out in 0..1 << fields.size {
      var sent = List<Text>()
      for at, field in fields {
        if left_out & (1 << at) == 0 { sent.push(field) }
      }

      reply = office().put("/certificates/{crew.certificate}", typed_certificate([sent]))
      if reply.status() == 200 { expect crew.lacking() == "30.00" }

      has_power = sent.has(optional[0]) or not sent.has(optional[1])
      is_whole = thirty_days.all(field => sent.has(field)) and has_power
      expect reply.status() == if is_whole { 200 } else { 400 }
    }
  })
}

test "a saved certificate with a share for any engine counts as it did" {
  rows: Sql = """
    insert into certificate (name) values ('Second Engineer');
    insert into requirement values (1, 1, 30, 'third', 3000, 0, 50, 100, 30, null)
    """
  with_old_rows(before_staff_keys, rows, () => {
    crew = Crew { ..Crew([in_all], kw: 0), certificate: 1 }
    _ = crew.serve(-60, -1)
    expect crew.lacking() == "0.00"
  })
}

test "fields that were left out are shown as 0, and a reply can be sent back unchanged" {
  with_server(() => {
    every_field =
      thirty_days_with([`"window_days":30`, `"part_power_kw":3000`, `"part_power_percent":50`])
    added = office().post("/certificates", typed_certificate([thirty_days, every_field]))
    expect added.status() == 201
    for field in ["part_power_kw", "part_power_percent"] {
      expect added.int_at("requirements.0.{field}") == 0
    }

    echo = json.object()
      .put("name", added.text_at("name"))
      .raw("requirements", added.json_at("requirements"))
    replaced = office().put("/certificates/{added.int_at("id")}", echo.finish())
    expect replaced.status() == 200 and replaced.body == added.body
  })
}

fn refusal_of(requirements: [List<Text>]) -> Text {
  refused_field(office().post("/certificates", typed_certificate(requirements)))
}

test "a refusal names its field, and a missing part_power_kw comes last, but before a 404" {
  with_server(() => {
    expect refusal_of([thirty_days_with([`"window_day":90`])]) == "400 requirements[0].window_day"
    expect refusal_of([thirty_days_with([`"part_power_percent":null`])])
      == "400 requirements[0].part_power_percent"

    no_power = thirty_days_with([`"part_power_percent":50`])
    no_days = thirty_days.map(member => member.replace(`"days":30`, `"days":0`))
    expect refusal_of([no_power, no_days]) == "400 requirements[1]"
    expect office().put("/certificates/99", typed_certificate([no_power])).status() == 400
  })
}

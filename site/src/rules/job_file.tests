import ./example { alder_creek }

test "a saved job reads back" { expect read(json.encode(alder_creek)) == alder_creek }

test "a job that breaks a rule isn't read" {
  (sound, broken) = each(
    (`"rigging":3200`, `"rigging":0`),
    (`"rigging":3200,`, ""),
    (`"reach":25.0`, `"reach":20.0`),
    (`"id":12`, `"id":11`),
    (`"name":"G1"`, `"name":"G1","truck":9`),
    (`"name":"G1"`, `"name":"G1","position":9`),
  )
  expect read(json.encode(alder_creek).replace(sound, broken)) is none
}

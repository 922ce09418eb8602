// Plans that an importer writes as JSON, and reads back.
import json { Json }
import sweeps { Plan }
import ./helpers { headquarters, keeping, pay, zeroed }

data Waiting is Json { approver: Text, plan: Plan }

const large = 9_000_000_000_000_000_001

fn plan_with_every_reason() -> Plan {
  var pool = headquarters()
  pool.set_minimum_transfer(50)
  pool.block("T", "HQ")
  pool.add("DE", zeroed(large, "DE"))
  pool.add("A", zeroed(70, "T"), parent: "DE")
  pool.add("B", zeroed(80, "T"))
  pool.add("C", keeping(0, target: -5, entity: "C"))
  pool.add("D\"\n", zeroed(10, "D"))
  pool.sweep()
}

test "a record that holds a plan reads back from JSON equal" {
  plan = plan_with_every_reason()
  expect plan.instructions == [pay(large, "DE", "HQ")]
  expect plan.held_back.keys() == ["A", "B", "C", "D\"\n"]
  expect plan.held_back.values().map(held => held.reason)
    == [:blocked_above("HQ"), :blocked_pair, :target_below_zero, :below_minimum]

  waiting = Waiting { approver: "Kim", plan }
  expect json.decode<Waiting>(json.encode(waiting)) == waiting
}

test "any plan reads back from JSON equal, and in the same order" (waiting: Waiting) {
  read_back = json.decode<Waiting>(json.encode(waiting))
  expect read_back == waiting
  expect read_back.plan.balances.keys() == waiting.plan.balances.keys()
  expect read_back.plan.held_back.keys() == waiting.plan.held_back.keys()
}

test "a plan's JSON has the form that README.md shows" {
  expect json.encode(plan_with_every_reason())
    == [
      `{"instructions":[{"from":"DE","to":"HQ","amount":9000000000000000001}],`,
      `"balances":{"DE":0,"A":70,"B":80,"C":0,"D\"\n":10,"HQ":9000000000000001001},`,
      `"held_back":{`,
      `"A":{"instruction":{"from":"A","to":"DE","amount":70},"reason":{"blocked_above":"HQ"}},`,
      `"B":{"instruction":{"from":"B","to":"HQ","amount":80},"reason":"blocked_pair"},`,
      `"C":{"instruction":{"from":"C","to":"HQ","amount":5},"reason":"target_below_zero"},`,
      `"D\"\n":{"instruction":{"from":"D\"\n","to":"HQ","amount":10},"reason":"below_minimum"}}}`,
    ].join("")
}

test "the plan of a pool with no participants is written with empty parts, and reads back" {
  plan = headquarters(-7).sweep()
  saved = json.encode(plan)
  expect saved == `{"instructions":[],"balances":{"HQ":-7},"held_back":{}}`
  expect json.decode<Plan>(saved) == plan
}

// Its balances aren't those that its instruction would leave.
const edited_plan =
  `{"instructions":[{"from":"A","to":"HQ","amount":5}],"balances":{"HQ":1},"held_back":{}}`

fn read_with(part: Str, replacement: Str) -> Plan? {
  json.try_decode<Plan>(edited_plan.replace(part, replacement))
}

fn holding(reason: Str) -> Text {
  `{"B":{"instruction":{"from":"B","to":"HQ","amount":1},"reason":"` + reason + `"}}`
}

test "reading a plan from JSON checks only its form" {
  plan = json.decode<Plan>(edited_plan)
  expect plan.instructions == [pay(5, "A", "HQ")] and plan.balances.values() == [1]
}

test "a saved plan isn't read if an amount isn't an Int, or a part is missing" {
  expect read_with("5", "9223372036854775807") is not none
  expect read_with("5", each("5.5", "9223372036854775808")) is none
  expect read_with(`,"held_back":{}`, "") is none
}

test "a saved plan isn't read if it has an unknown reason" {
  expect read_with(`{}`, holding("blocked_pair")) is not none
  expect read_with(`{}`, holding("approved")) is none
}

import ./machines { chain, few_cards, good_layout }

const job = Job { wants: [:trousers], last_minute: 20 }

fn lines(report: Report) -> List<Text> {
  [report.headline] + report.causes.map(((depth, text)) => "  ".repeat(depth) + text)
}

fn step_lines(built: Machine, step: Size) -> List<Text> {
  lines(of_step(Morning.new(built, job), built, few_cards, step))
}

fn ending_lines(built: Machine) -> List<Text> {
  lines(of_ending(Morning.new(built, job), built, few_cards, job))
}

test "a good morning has no causes to give" {
  expect step_lines(chain(good_layout), 0)
    == ["7:02 The Tipping Bed tips him gently onto his feet."]
  expect ending_lines(chain(good_layout))
    == ["7:20 He strolls off to work, dressed and fast asleep. It works!"]
}

test "a misfire names each missing condition and the gadget that removed it" {
  built = chain([
    (:tipping_bed, :bedroom),
    (:boot_jack, :bedroom),
    (:roller_rug, :bedroom),
    (:trouser_hoist, :bedroom),
  ])
  expect step_lines(built, 3) == [
    "7:07 The Trouser Hoist misfires.",
    "Missing: him in the Bedroom. The Roller Rug took him away at 7:05.",
    "Missing: boots off. The Boot Jack removed that at 7:03.",
  ]
}

test "being buttered by mistake is traced to a toaster that's late" {
  built = chain([(:buttering_arm, :bedroom), (:door_winch, :hall), (:toaster, :kitchen)])
  expect step_lines(built, 0) == [
    "7:02 The Buttering Arm misfires, and butters him by mistake!",
    "Missing: toast. The Toaster comes too late, at 7:09.",
  ]
  expect ending_lines(built) == [
    "7:21 Time is up. He wakes by himself, in the Bedroom.",
    "Missing: him in the street. No gadget in the Hall moves him on.",
    "Missing: trousers on. The Trouser Hoist is still in your hand.",
    "Missing: unbuttered. The Buttering Arm removed that by misfiring at 7:02. The Sponge Wheel is still in your hand.",
    "  The Buttering Arm was missing: toast. The Toaster comes too late, at 7:09.",
  ]
}

test "a rude awakening is traced through two misfires" {
  built = chain([(:trouser_hoist, :bedroom), (:tipping_bed, :bedroom), (:swinging_boot, :bedroom)])
  expect ending_lines(built) == [
    "7:05 He's wide awake in the Bedroom, and the morning is ruined.",
    "Missing: asleep. The Swinging Boot removed that by misfiring at 7:05.",
    "  The Swinging Boot was missing: trousers on. The Trouser Hoist misfired at 7:02.",
    "    The Trouser Hoist was missing: up. The Tipping Bed comes too late, at 7:04.",
  ]
}

test "a gadget that never fires is traced along its strings" {
  var built = chain([(:trouser_hoist, :bedroom), (:boot_jack, :hall), (:tipping_bed, :bedroom)])
  built.tie(:boot_jack, :gadget(:tipping_bed))
  expect step_lines(built, 0)[1]
    == "Missing: up. The Tipping Bed waits on strings that go round in a loop."
  built.take_back(:boot_jack)
  expect step_lines(built, 0)[1] == "Missing: up. Nothing sets off the Tipping Bed."
  built.lay(:boot_jack, :hall)
  built.tie(:tipping_bed, :gadget(:boot_jack))
  expect step_lines(built, 0)[1]
    == "Missing: up. The Tipping Bed waits on the Boot Jack, which nothing sets off."
  built.tie(:tipping_bed, :clock)
  expect step_lines(built, 0)[1] == "Missing: up. The Tipping Bed comes later in the same minute."
}

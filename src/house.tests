import ./machines { chain, good_layout }
import ./world { Fact }

fn picture(built: Machine, scene: Scene) -> Text {
  var frame = Frame.new((columns, rows))
  draw(edit frame, "Monday", good_layout.map(((card, _)) => card), built, scene)
  frame.text()
}

fn standing_in(place: Place, facts: [Fact]) -> World {
  var now = World { place }
  for fact in [Fact.up] + facts { now.bring_about(:yes(fact)) }
  now
}

test "a shelf shows a gadget's trigger, its time and how it went" {
  shown = picture(chain(good_layout), Scene { results: [true, false] })
  expect shown.contains("a Tipping Bed     ←0 7:02✓")
  expect shown.contains("b Trouser Hoist   ←a 7:04✗")
  expect shown.contains("c Boot Jack       ←b 7:05 ")
}

test "a gadget that nothing sets off is idle" {
  var built = Machine.new()
  built.lay(:toaster, :kitchen)
  expect picture(built, Scene {}).contains("f Toaster         ←? idle")
}

test "he's drawn where he is, in what he wears" {
  out = picture(Machine.new(), Scene { now: standing_in(:street, [:trousers, :boots, :hat, :fed]) })
  for row, figure in ["   ▄███▄z│", "   (-u-) ▐", `   /| |\ ▐`, "   ▄█▀█▄ ▐"] {
    expect out.lines()[7 + row].starts_with(figure)
  }

  expect picture(Machine.new(), Scene { now: standing_in(:kitchen, [:awake]) }).contains("(OoO) │")
}

test "every title fits on a shelf" { expect Card.all.all(card => card.title().size <= 15) }

import ../dump
import ../evidence { Verdict }

fn learn_from(texts: [Str]) -> Layouts {
  learn(texts.map(text => Heap.of(dump.parse("roots\n{text}\nend"))))
}

fn verdicts(layout: Layout) -> List<Verdict> {
  layout.fields.map(field => {
    :untagged(verdict) = field.class else panic("no field here has a tag")
    verdict
  })
}

test "one snapshot can show that a field of another is data" {
  lucky = "0x100 1: 0x100 0x100 0"
  expect verdicts(learn_from([lucky])[1]) == [:link, :link, :doubtful(:only_null)]

  layouts = learn_from([lucky, "0x200 1: 0x300 41 0\n0x300 1: 0 42 0"])
  expect layouts[1].instance_count == 3
  expect verdicts(layouts[1]) == [
    :link,
    :data(Witness { snapshot: 1, block: 0, offset: 1, value: 41 }),
    :doubtful(:only_null),
  ]
}

test "an address is only valid in the snapshot that has a block there" {
  layouts = learn_from(["0x100 1: 0", "0x200 2: 0x100"])
  expect verdicts(layouts[2]) == [:data(Witness { snapshot: 1, block: 0, offset: 0, value: 0x100 })]
}

test "types don't share their evidence, and come out in order" {
  layouts = learn_from(["0x100 9: 5\n0x104 9: 6\n0x108 3: 0x100"])
  expect layouts.keys() == [3, 9] and verdicts(layouts[3]) == [:link]
}

test "a field is judged by the instances that are long enough to have it" {
  layouts = learn_from(["0x100 1: 0x100\n0x104 2: 5 5\n0x110 1: 0 0x100 6\n0x120 1: 0 0"])
  expect verdicts(layouts[1])
    == [:link, :link, :data(Witness { snapshot: 0, block: 2, offset: 2, value: 6 })]
  expect layouts[1].fields.map(field => field.tally.total()) == [3, 2, 1]
}

test "a place in an element is judged by all the elements, of which the last may be cut short" {
  heap = Heap.of(dump.parse("roots\n0x100 1: 9 0x100 0 0 7 0x100\n0x200 1: 8\n0x300 1: 7 0 6\nend"))
  plan = Plan { declared: Map.of_pairs([(1, :array(Array { head: 1, size: 2 }))]) }
  layout = learn([heap], plan)[1]
  expect (layout.instance_count, layout.shortest, layout.longest) == (3, 1, 6)
  expect layout.fields.map(field => field.tally.total()) == [3, 4, 3]
  expect verdicts(layout)[1..]
    == [:link, :data(Witness { snapshot: 0, block: 0, offset: 4, value: 7 })]
}

import ./findings { Field }
import ./forms { Array }

test "the columns widen to keep the largest counts apart" {
  var tally = Tally.new()
  tally.add_many(:start, 12_345_678)
  fields = [Field { tally, class: :untagged(:link) }]
  layout = Layout {
    type_number: 1,
    form: :record,
    instance_count: 12_345_678,
    shortest: 1,
    longest: 1,
    fields,
  }

  sources = Sources { names: [], digests: [], shapes: proof_only([]) }
  expect run_text(sources, Run { layout, first: 0 }).utf8_lossy() == """
    Type 1: 12,345,678 instances of 1 word
         word     null    start   middle  invalid  finding
            0        0 12345678        0        0  link


    """
}

test "the columns widen for an array that has far more elements than blocks" {
  var (head, place) = (Tally.new(), Tally.new())
  head.add_many(:start, 1000)
  place.add_many(:null, 12_345_678)
  place.add_many(:start, 87_654_322)
  layout = Layout {
    type_number: 1,
    form: :array(Array { head: 1, size: 1 }),
    instance_count: 1000,
    shortest: 100_001,
    longest: 100_001,
    fields: [head, place].map(tally => Field { tally, class: :untagged(:link) }),
  }

  sources = Sources { names: [], digests: [], shapes: proof_only([]) }
  expect run_text(sources, Run { layout, first: 0 }).utf8_lossy() == """
    Type 1: 1,000 instances of 100,001 words, array 1:1:1
          word      null     start    middle   invalid  finding
             0         0      1000         0         0  link
            1+  12345678  87654322         0         0  link


    """
}

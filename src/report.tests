import ./findings { Field }

test "the columns widen to keep the largest counts apart" {
  var tally = Tally.new()
  tally.add_many(:start, 12_345_678)
  fields = [Field { tally, class: :untagged(:link) }]
  layout = Layout {
    type_number: 1,
    form: :record,
    instance_count: 12_345_678,
    shortest: 1,
    longest: 1,
    fields,
  }

  sources = Sources { names: [], digests: [], shapes: proof_only([]) }
  expect run_text(sources, Run { layout, first: 0 }).utf8_lossy() == """
    Type 1: 12,345,678 instances of 1 word
         word     null    start   middle  invalid  finding
            0        0 12345678        0        0  link


    """
}

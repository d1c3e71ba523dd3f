// Which lists of regions a run accepts, and what it says of the rest.

import barrel { Config, InputTooLarge, InvalidProgram, InvalidRegion, Region, RegionFault }
import ./helpers { finished }

// Each span is a start and a number of words.
fn with_spans(spans: [(Int, Int)]) -> Config {
  regions = spans.map(((start, words)) => Region { start, words, latency: 20 })
  Config { memory_words: 256, max_cycles: 1000, regions }
}

fn refusal(spans: [(Int, Int)]) -> (Int, RegionFault)? {
  _ = finished("halt", config: with_spans(spans)) catch InvalidRegion(refused) {
    return (refused.index, refused.fault)
  }

  none
}

fn single_words(count: Size) -> List<(Int, Int)> { List.filled_by(count, start => (start, 1)) }

test "regions may touch and come in any order, and are reported in the order given" {
  config = with_spans(each([(128, 128), (0, 128)], [(0, 128), (128, 128)]))
  expect finished("halt", config: config).regions.map(usage => usage.region) == config.regions
}

test "the first region at fault is refused" {
  expect refusal([(0, 10), (20, 10), (9, 1)]) == (2, :overlap)
  expect refusal([(0, 10), (250, 7), (5, 0)]) == (1, :past_memory)
  expect refusal([(5, 0)]) == (0, :no_words)
}

test "a region overlaps another if they share any word" {
  expect refusal([(10, 10), each((5, 6), (19, 5), (10, 10), (12, 2), (0, 256))]) == (1, :overlap)
}

test "a region reaches past memory however far it goes" {
  span = each((256, 1), (0, 257), (1 << 32, 1), (0, (1 << 32) + 1), (1 << 56, 1 << 56))
  expect refusal([span]) == (0, :past_memory)
}

test "a run can have sixteen regions" {
  expect refusal(single_words(16)) is none
  expect refusal(single_words(each(17, 300))) == (16, :too_many)
}

test "a region with several faults is refused for the first" {
  expect refusal(single_words(16) + [(300, 0)]) == (16, :no_words)
  expect refusal(single_words(16) + [(0, 300)]) == (16, :past_memory)
  expect refusal(single_words(16) + [(0, 1)]) == (16, :overlap)
}

test "a bad program, and then too much input, are reported ahead of a region" {
  config = with_spans([(5, 0)])
  expect finished("", [0; 257], config) fails InvalidProgram.runs_past_end
  expect finished("halt", [0; 257], config) fails InputTooLarge { .. }
}

test "a refusal's message says which region, and why" {
  expect RegionFault.all.map(fault => "{InvalidRegion { index: 16, fault }}") == [
    "region 16 has no words",
    "region 16 reaches past memory_words",
    "region 16 overlaps an earlier one",
    "region 16 is one too many, since a run can have 16",
  ]
}

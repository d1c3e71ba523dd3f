// Forwards the same packets with more and more threads, to show how they hide the memory's latency,
// and then with memory in banks, to show what they can't hide.

import barrel { Config, Region, Report }
import random

const source: Str = embed "switch.asm"

const memory_latency = 100
const port_count = 4
const header_words = 8
const node_words = 16

// The trie has three levels, and its last has a word for each destination.
const inner_words = 16 + 256
const destination_count = 4096
const first_packet = header_words + inner_words + destination_count

fn port_for(destination: Int) -> Int { destination / 100 % port_count }

// Lays out memory as switch.asm describes.
fn input_for(destinations: [Int], threads: Int) -> List<u32> {
  var words: List<Int> = [first_packet, threads, first_packet + destinations.size, header_words]
  words.grow_by(port_count, 0)

  // The nodes are in breadth-first order, so the trie's nth word points to node n + 1.
  for n in 0..inner_words { words.push(header_words + (n + 1) * node_words) }
  for destination in 0..destination_count { words.push(port_for(destination)) }
  words.extend(destinations)
  words.map(word => u32(word))
}

fn dram(start: Size, words: Size) -> Region {
  Region { start, words, latency: 100, banks: 8, stripe: 16, busy_time: 40 }
}

fn all_in_dram(packets: Size) -> List<Region> { [dram(0, first_packet + packets)] }

fn tables_in_sram(packets: Size) -> List<Region> {
  [Region { start: 0, words: first_packet, latency: 10, busy_time: 1 }, dram(first_packet, packets)]
}

fn forward(destinations: [Int], threads: Int, regions: [Region] = []) -> Report {
  input = input_for(destinations, threads)
  config = Config { memory_latency, memory_words: input.size, regions }
  barrel.run(barrel.assemble(source), input, config)
}

// The utilization of the busiest bank in any region.
fn busiest_bank(report: Report) -> F64 {
  banks = report.regions.flat_map(usage => usage.banks)
  busiest = banks.max_by(bank => bank.busy) else panic("the run has a region")
  report.bank_utilization(busiest)
}

fn cost_column(report: Report, packets: Int) -> Text {
  (F64(report.cycles) / F64(packets)).to_fixed(1).pad_start(13)
}

fn main() {
  var rng = random.new(1)
  destinations = List.filled_by(200_000, _ => rng.below(destination_count))
  show_threads(destinations)
  Console.print("")
  show_layouts(destinations)
}

fn show_threads(destinations: [Int]) {
  Console.print(
    "{destinations.size.with_commas()} packets, with memory {memory_latency} cycles away"
  )
  Console.print("threads  packets by port          cycles/packet  cycles used")
  for threads in [1, 2, 4, 8, 16, 24, 32, 100] {
    report = forward(destinations, threads)
    counts = report.results().map(count => "{count}").join(" ")
    cost = cost_column(report, destinations.size)
    percent = (100.0 * report.utilization()).to_fixed(1).pad_start(5)
    bar = "#".repeat((30 * report.used_cycles()).ceil_div(report.cycles))
    Console.print("{"{threads}".pad_start(7)}  {counts}  {cost}  {percent}% {bar}")
  }
}

fn show_layouts(destinations: [Int]) {
  Console.print("         all in DRAM                  packets in DRAM, rest in SRAM")
  Console.print("threads  cycles/packet  busiest bank  cycles/packet  busiest bank")
  for threads in [8, 32, 100] {
    var line = "{threads}".pad_start(7)
    for regions in [all_in_dram(destinations.size), tables_in_sram(destinations.size)] {
      report = forward(destinations, threads, regions)
      percent = (100.0 * busiest_bank(report)).to_fixed(1).pad_start(11)
      line.add("  {cost_column(report, destinations.size)}  {percent}%")
    }

    Console.print(line)
  }
}

// Forwards the same packets with more and more threads, to show how they hide the memory's latency.

import barrel { Config, Report }
import random

const source: Str = embed "switch.asm"

const memory_latency = 100
const port_count = 4
const header_words = 8
const node_words = 16

// The trie has three levels, and its last has a word for each destination.
const inner_words = 16 + 256
const destination_count = 4096

fn port_for(destination: Int) -> Int { destination / 100 % port_count }

// Lays out memory as switch.asm describes.
fn input_for(destinations: [Int], threads: Int) -> List<u32> {
  first_packet = header_words + inner_words + destination_count
  var words: List<Int> = [first_packet, threads, first_packet + destinations.size, header_words]
  words.grow_by(port_count, 0)

  // The nodes are in breadth-first order, so the trie's nth word points to node n + 1.
  for n in 0..inner_words { words.push(header_words + (n + 1) * node_words) }
  for destination in 0..destination_count { words.push(port_for(destination)) }
  words.extend(destinations)
  words.map(word => u32(word))
}

fn forward(destinations: [Int], threads: Int) -> Report {
  input = input_for(destinations, threads)
  barrel.run(barrel.assemble(source), input, Config { memory_latency, memory_words: input.size })
}

fn main() {
  var rng = random.new(1)
  destinations = List.filled_by(200_000, _ => rng.below(destination_count))
  Console.print(
    "{destinations.size.with_commas()} packets, with memory {memory_latency} cycles away"
  )
  Console.print("threads  packets by port          cycles/packet  cycles used")
  for threads in [1, 2, 4, 8, 16, 24, 32, 100] {
    report = forward(destinations, threads)
    counts = report.results().map(count => "{count}").join(" ")
    cost = (F64(report.cycles) / F64(destinations.size)).to_fixed(1).pad_start(13)
    percent = (100.0 * report.utilization()).to_fixed(1).pad_start(5)
    bar = "#".repeat((30 * report.used_cycles()).ceil_div(report.cycles))
    Console.print("{"{threads}".pad_start(7)}  {counts}  {cost}  {percent}% {bar}")
  }
}

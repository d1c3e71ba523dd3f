// The counts in a report, for each thread slot and each bank.
//
// They're apart from report.stet so that a bank can give its own and still say `must not panic`,
// which covers whatever a file imports.

import ./region { Region }

pub data SlotUsage {
  // How many threads have lived in this slot.
  threads: Int = 0,
  // How many instructions they issued.
  issued: Int = 0,
  // How many cycles they spent queued on a word or for a free slot.
  waited: Int = 0,
  // How many cycles their accesses spent waiting for a busy bank.
  stalled: Int = 0,
}

pub data RegionUsage { region: Region, banks: List<BankUsage> }

// Only the cycles within the run are counted. Many threads add to accesses and stalled at once, so
// those can outgrow the run's cycles, and an Int.
pub data BankUsage {
  // How many accesses reached the bank, whether or not they started.
  accesses: i128 = 0,
  // How many cycles it spent working on them.
  busy: Int = 0,
  // How many cycles they spent waiting to start, added up.
  stalled: i128 = 0,
}

// Whether these are the usages of just these regions, in order, each with its number of banks.
pub spec fn lists_regions(usages: [RegionUsage], regions: [Region]) -> Bool {
  usages.size == regions.size and every index, usage in usages {
    usage.region == regions[index] and usage.banks.size == regions[index].banks
  }
}

// Counts the rows of tests that are alike, so that files which overlap don't give a test twice.
import time { Date }

// What rows that are alike have in common. A float can't be in a key, so these are its bits.
pub data RowKey {
  lot: Text,
  date: Date,
  sown: Int,
  germinated: Int,
  temperature: u64,
  moisture: u64,
}

pub type RowCounts = Map<RowKey, Size>

// Counts a row of a file, and returns whether it's another test. Rows that are alike are replicates
// within a file, but in another file they're the same tests again.
pub fn count_row(key: RowKey, edit in_file: RowCounts, edit most_in_a_file: RowCounts) -> Bool {
  claim {
    copies = (old in_file.get(key) else 0) + 1
    most = old most_in_a_file.get(key) else 0
    result == (copies > most)
      and in_file.get(key) == copies
      and most_in_a_file.get(key) == max(copies, most)
  }

  claim every other: RowKey {
    other == key
      or in_file.get(other) == old in_file.get(other)
        and most_in_a_file.get(other) == old most_in_a_file.get(other)
  }

  edit copies = in_file.get_or_insert(key, 0)
  edit most = most_in_a_file.get_or_insert(key, 0)
  copies += 1
  if copies <= most { return false }
  most = copies
  true
}

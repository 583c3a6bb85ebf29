// Lets upgrades.stet reach the one-time upgrade in chunk_trimming.stet.
part of files

pub fn Files.is_trimmed(self) -> Bool { @chunks.is_trimmed() }

pub fn Files.trim_records(edit self, max_rows: Int) {
  claim if (old self).is_whole() { @is_whole() and @keeps_bytes_of(old self) }

  @chunks.trim_records(max_rows)
  proof same_bytes_stay_whole(old self, self)
}

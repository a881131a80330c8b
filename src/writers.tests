import system { FakeDisk }

test "a newcomer goes just behind the last writer, whatever gaps others have left" (taken: Set<u32>)
    with Fs, Disk, FileInfo, FileControl = FakeDisk.new() {
  others = io.open_to_write("queue")
  for place in taken {
    expect Disk.lock(others.handle, place, 1, :exclusive) == :done
  }

  behind_last = taken.map(place => Int(place) + 1).max() else 0
  expect take_last_place(io.open_to_write("queue")) == behind_last
}

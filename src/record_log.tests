import system { FakeDisk }
import ./image as images

with Fs, Disk, FileInfo, FileControl = FakeDisk.new()

table Length           | size: Int {
  empty                | 0
  short                | 5
  splits_the_next_size | 4084
  one_page             | 4088
  long                 | 9000
}

type Step = append(Length) | remove

test "the log agrees with a list of records" (steps: List<Step>) {
  images.create("v", "")
  var (image, _) = images.open("v", :read_write)
  var log = RecordLog(), model = List<(Size, List<u8>)>()
  for index, step in steps {
    match step {
      :append(length) => {
        record = List.filled_by(length.size, i => u8((i + index) % 251))
        foreseen = log.space_with(record.size)
        model.push((log.append(edit image, record), record))
        expect log.space_used() == foreseen
      }
      :remove => if model.size > 0 { expect log.remove_oldest(edit image) == model.remove(0).1 }
    }

    expect log.is_empty() == model.is_empty()
  }

  for (position, record) in model { expect log.record_at(edit image, position) == record }
  expect 0 <= log.space_used() - model.sum(each => 8 + each.1.size) < block_size
  expect log.record_at(edit image, log.end()) fails Damage.bad_history
}

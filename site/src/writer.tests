import ./continent
import ./reader

test "a whole continent reads back as it was written" {
  records = continent.invent(each(1, 2, 3)).records
  expect reader.read(write(records), :imperial).sheet.records(none) == records
}

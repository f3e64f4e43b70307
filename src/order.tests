import ./class_file

test "a chain of projects is followed from one end, however it's listed" {
  order = Order.new(class_file.parse("""
    project C size 1
    project A size 1
    project D size 1
    project B size 1
    pupil Ann wants C D
    pupil Bo wants B C
    pupil Cy wants A B
    """))
  expect order.projects == [1, 3, 0, 2]
  expect order.signed_up[0] == [1, 0] and order.finished_by(0) == [1]
}

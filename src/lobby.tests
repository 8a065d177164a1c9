import ./fake_pipes { FakePipes, Inode }

with Pipes = FakePipes.new()

// Gives the next reader a turn, and writes `text` to it.
fn serve(edit lobby: Lobby, text: Str) {
  pipe = lobby.next_turn() else panic("nobody is waiting")
  expect Pipes.write(pipe, text) == text.size
  Pipes.close(pipe)
}

test "a reader that quits and reopens at once doesn't find what it left" {
  var lobby = Lobby.open()
  expect lobby.next_turn() is none
  first = Pipes.arrive()
  serve(edit lobby, "Ann")
  Pipes.leave(first)

  second = Pipes.arrive()
  expect Pipes.read(second, 9) == "".bytes
  serve(edit lobby, "Bo")
  expect Pipes.read(second, 9) == "Bo".bytes
}

test "readers that have to wait get a pipe each, in the order that they came" {
  var lobby = Lobby.open(), readers = List<Inode>()
  for _ in 0..3 {
    readers.push(Pipes.arrive())
    lobby.admit()
  }

  Pipes.leave(readers[1])
  serve(edit lobby, "Ann")
  serve(edit lobby, "Bo")
  expect lobby.next_turn() is none
  expect Pipes.read(readers[0], 9) == "Ann".bytes and Pipes.read(readers[2], 9) == "Bo".bytes
}

test "an open that finishes after its pipe has left the path is still served" {
  var lobby = Lobby.open()
  inode = Pipes.arrive()
  lobby.admit()
  Pipes.leave(inode)
  expect lobby.next_turn() is none

  Pipes.enter(inode)
  serve(edit lobby, "Ann")
  expect Pipes.read(inode, 9) == "Ann".bytes
}

test "readers that give up waiting don't pile up pipes" {
  var lobby = Lobby.open()
  for _ in 0..100 {
    inode = Pipes.arrive()
    lobby.admit()
    Pipes.leave(inode)
  }

  expect Pipes.count() == 2
}

test "a reader that came between two runs is served by the second" {
  _ = Lobby.open()
  Pipes.close_all()
  inode = Pipes.arrive()

  var lobby = Lobby.open()
  serve(edit lobby, "Ann")
  expect Pipes.read(inode, 9) == "Ann".bytes
}

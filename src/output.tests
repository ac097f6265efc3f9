shared port Screen = Transcript { add, contents }

type Transcript { bytes: List<u8> = [] }

fn Transcript.add(edit self, data: [u8]) { @bytes.extend(data) }

fn Transcript.contents(self) -> List<u8> { @bytes }

// A reader that takes an hour over each write.
type Pager {}

Pager is Stdout {
  fn write(self, _data: [u8]) { panic("this write would hold up every task") }

  fn flush(self) -> Stdout.flush { :done }

  fn write_unbuffered(self, data: [u8], _more_ms: Int) -> Stdout.write_unbuffered {
    if tasks.sleep(1h) is not :woke { return :canceled }
    Screen.add(data)
    :done
  }
}

with Screen = Transcript {}, Stdout = Pager {}

table Piece      | size: Int {
  empty          | 0
  byte           | 1
  almost_a_chunk | chunk_bytes - 1
  chunk          | chunk_bytes
  several_chunks | 2 * chunk_bytes + 1
}

type Pieces = List<Piece> where it.size <= 12

data Stopped {}

test "all that's added is printed in order, even before a failure" (pieces: Pieces, stops: Bool) {
  texts = List.filled_by(pieces.size, at => List.filled(pieces[at].size, u8(at)))
  var has_failed = false
  simulate(only: [], () => {
    print(add => {
      for text in texts { add(text) }
      if stops { fail Stopped {} }
    }) catch Stopped(_) {
      has_failed = true
    }
  })

  expect has_failed == stops
  expect Screen.contents() == texts.join([])
}

test "a chunk is printed while the rest is still being made" {
  print(add => {
    add(List.filled(chunk_bytes, u8('x')))
    _ = tasks.sleep(2h)
    expect Screen.contents().size == chunk_bytes
  })
}

test "16 MiB can be added while none is read, but not much more" {
  mebibyte = List.filled(1 << 20, u8('x'))
  start = Clock.monotonic()
  var unread_mebibytes = 0
  print(
    add => for _ in 0..18 {
      add(mebibyte)
      if Clock.monotonic() - start < 1h { unread_mebibytes += 1 }
    }
  )

  expect unread_mebibytes == 16
  expect Screen.contents().size == 18 << 20
}

import ./model
import ./samples { Sketch }

test "overlapping shots share their ids" {
  shots = "shot b 7-8\nshot a 5-7\ndissolve 1\nshot a 6-6\nshot a 7-8"
  footage = expand(samples.on_one_drive("1GB", "50MB/s seek 10ms", shots))
  expect footage.frames.map(frame => frame.number) == [5, 6, 7, 8, 7, 8]
  expect footage.pictures.map(picture => picture.frames)
    == [[4, 4], [5, 5], [0, 0], [1, 1], [2, 1], [2, 2], [3, 3]]
  expect footage.cost(4)
    == Cost { drive: 0, bytes: 1_000_000, seek: 10_000_000, transfer: 20_000_000 }
}

test "each picture has the frames of the shots that cover it" (sketch: Sketch) {
  film = sketch.film()
  footage = expand(film)
  sources = footage.frames.map(frame => (Int(film.files[frame.file].clip), Int(frame.number)))
  expect sources.is_sorted() and Set.of(sources).size == sources.size
  expect footage.frames.map(frame => Int(frame.file))
    == sources.map(((clip, number)) => model.file_of(film, clip, number))
  expect footage.pictures.size == film.length()
  expect footage.pictures.sum(picture => picture.duration) == film.rate.due(film.length())
  for position, picture in footage.pictures {
    wanted = model.frames_at(film, position)
    expect wanted.size <= 2
    expect picture.frames.map(frames => sources[frames[0]]) == wanted.first()
    expect picture.frames.map(frames => sources[frames[1]]) == wanted.last()
  }
}

test "a frame is read from the last copy that has it, and each copy takes a seek" {
  copies = "drive ssd 1GB/s seek 0ms\ncopy a 2-5 to ssd\ncopy a 4-4 to usb\ncopy b 50-60 to ssd"
  shots = "shot a 1-6\nshot b 4-4"
  footage = expand(samples.on_one_drive("1GB", "50MB/s seek 10ms", "{copies}\n{shots}"))
  expect footage.frames.map(frame => frame.file) == [0, 3, 3, 4, 3, 0, 1]
  expect footage.cost(1) == Cost { drive: 1, bytes: 1_000_000, seek: 0, transfer: 1_000_000 }
  expect footage.frames[2].follows(footage.frames[1])
  expect not footage.frames[3].follows(footage.frames[2])
}

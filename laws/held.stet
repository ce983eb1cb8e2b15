// A held reading counts in full.
part of proved

// If the readings after a save are one that held, all that `resume` claims is still true.
pub fn resume_held(saved: Summary, readings: [Int], reading: Int) -> Summary {
  proved require every segment in saved.segments { span_fits(segment, readings) }
  proved require every at in saved.count()..readings.size { readings[at] == reading }

  claim same as resume

  length = readings.size - saved.count()
  prove every done in 0..length + 1 {
    resume.after(done).summary.count() == saved.count() + done
      and identical(
        resume.after(done).summary,
        Summary.add_singly.given(saved, reading, length).after(done).self,
      )
  }

  var summary = copy saved
  summary.add_held(reading, length) catch NegativeLength(_) {
    panic("the save has too many readings")
  }

  summary
}

// A reading can hold after others that differ from it.
pub fn held_midway() -> Summary {
  readings = [0, 9, 4, 4, 4]
  resume_held(summarize(2, readings[..2]), readings, reading: 4)
}

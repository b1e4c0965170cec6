// The board in a pipe or a file, which gets a whole new one at each change.
import /share/areas { Name }
import /share/wire { Millis }
import ./output { Output }
import ./view { View }
import ./wording { render, time_words }

pub type PipeBoard {
  shown: Text? = none,                   // This is none if there's no telling what the reader has.
  pub readonly is_behind: Bool = false,  // The latest board hasn't been written.
}

pub fn PipeBoard.new() -> PipeBoard { PipeBoard {} }

pub fn PipeBoard.show(edit self, edit output: Output, view: View, areas: [Name], now: Millis) {
  claim output.is_terminal == old output.is_terminal

  // It prints this view's board and the time, unless that's the board that it printed last.
  claim Output.write called or old @shown == render(view, areas, now)
  claim before Output.write(_, sent) {
    any Clock.now returned date { sent == render(view, areas, now) + time_words(date) + "\n" }
  }

  // A board doesn't count as shown unless the system says that all of it was written.
  claim if last Output.write returned :written {
    @shown == render(view, areas, now)
  } else if last Output.write returned :spoiled {
    @shown is none
  } else {
    @shown == old @shown
  }

  text = render(view, areas, now)
  if @shown != text {
    match output.write("{text}{time_words(Clock.now())}\n") {
      :written => @shown = text
      :spoiled => @shown = none
      :not_begun => {}
    }
  }

  @is_behind = @shown != text
}

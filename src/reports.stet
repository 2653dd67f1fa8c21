// Tells the administrator of refused and held mail, and keeps a run's totals.
import ./mail { Origin }

pub data Totals { stored: Int = 0, duplicates: Int = 0, refused: Int = 0, held: Int = 0 }

pub Totals is Shown {
  fn text(self) -> LogLine {
    line: LogLine = "{@stored} stored, {@duplicates} duplicate, {@refused} refused"
    if @held > 0 { "{line}, {@held} held" } else { line }
  }
}

pub type Kind = refused | held

// A refusal or a hold. A hold's reason includes its snapshot's digest.
pub data Trouble { kind: Kind, origin: Origin, reason: LogLine, is_as_before: Bool = false }

pub Trouble is Shown {
  fn text(self) -> LogLine {
    reason: LogLine = if @is_as_before { "as before, {@reason}" } else { @reason }
    match @kind {
      :refused => "refused {@origin}: {reason}"
      :held => "held {@origin}: {reason}"
    }
  }
}

pub type Report { pub totals: Totals }

pub fn Report.new() -> Report { Report { totals: Totals {} } }

pub fn Report.add(edit self, trouble: Trouble) {
  match trouble.kind {
    :refused => {
      @totals.refused += 1
      Log.line("{trouble}")
    }
    :held => {
      @totals.held += 1
      Console.line("{trouble}")
    }
  }
}

pub fn Report.finish(self) { Console.line("{@totals}") }

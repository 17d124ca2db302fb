// words-today watch|count|show|schedule FOLDER
import cli
import io
import system
import time
import zone
import ./counter { Counter, Refusal }
import ./home
import ./journal
import ./plan { Plan, ReleaseDays, WordCount }
import ./reserve
import ./schedule
import ./summary
import ./watcher

// Nothing is written by its path, which may have come to lead to another manuscript.
claim never uses files except [
  files.read,
  home.take_folder,
  io.Folder.save,
  io.Folder.save_with,
  io.Folder.remove,
  io.Folder.sync,
  io.Folder.open_appender,
  io.Appender.add,
  io.Appender.sync,
]

// Counts the words that you really wrote today, apart from those that you moved, revised or
// restored.
type Command =
  // count each save as it settles, and keep the page up to date
  | watch(folder: cli.File, WatchOptions)
  | count(folder: cli.File, PlanOptions)  // count what has been saved, and print today's figures
  | show(folder: cli.File)                // print today's figures as they were last counted
  // print what to release each day, and when the chapters run out
  | schedule(folder: cli.File, ScheduleOptions)

Command is cli.Cli

data PlanOptions {
  daily: WordCount?,            // your goal, and what a day with no amount owes (at first 4000)
  installment: WordCount?,      // the length of the shortest finished chapter (at first 2000)
  day_starts: time.TimeOfDay?,  // when your day begins (at first 00:00)
  release_days: ReleaseDays?,   // the days that you release on, as in mon,sat=8000 (at first all)
}

PlanOptions is cli.Cli {
  day_starts as "--day-starts HH:MM", release_days as "--release-days DAYS"
}

data WatchOptions {
  settle: Duration = 2s,  // how long the chapters have to be left alone before a save counts
  plan: PlanOptions,
}

WatchOptions is cli.Cli

data ScheduleOptions {
  from: time.Date?,  // the day to start on (otherwise today)
}

ScheduleOptions is cli.Cli { from as "--from YYYY-MM-DD" }

// An option is remembered until it's given again.
fn open(top: Path, options: PlanOptions) -> Counter {
  var opened = Counter.open(top)
  before = opened.book.plan
  opened.set_plan(Plan {
    daily: options.daily else before.daily,
    installment: options.installment else before.installment,
    day_starts: options.day_starts else before.day_starts,
    release_days: options.release_days else before.release_days,
  })

  opened
}

// Returns the exit code.
fn run(command: Command) -> u8 {
  match command {
    :watch(folder, options) => {
      var opened = open(folder.path(), options.plan)
      Console.print("The daily page is {counter.page_path(folder.path()).display()}")
      watcher.run(folder.path(), edit opened, options.settle)
    }
    :count(folder, options) => {
      var opened = open(folder.path(), options)
      opened.count()
      for held in opened.held {
        io.print_error("words-today: not counted yet: {held.text()}")
      }

      Console.print(summary.text(opened.book, opened.standings, counter.today(opened.book)))
      if not opened.held.is_empty() { return 3 }
    }
    :show(folder) => {
      saved = counter.read_book(folder.path())
      standings = reserve.survey(saved.chapters, saved.plan)
      Console.print(summary.text(saved, standings, counter.today(saved)))
    }
    :schedule(folder, options) => {
      saved = counter.read_book(folder.path())
      standings = reserve.survey(saved.chapters, saved.plan)
      start = options.from else saved.ledger.current_day(counter.today(saved)).date
      Console.print(summary.schedule_text(schedule.make(standings, saved.plan, start)))
    }
  }

  0
}

fn explain(refusal: Refusal) -> Text {
  match refusal {
    :not_started => "this folder hasn't been counted yet"
    :cannot_start(held) => "counting can't begin, since {held.text()}"
  }
}

fn main() -> u8 {
  command = cli.read<Command>("words-today") catch e { return cli.report(e) }
  run(command) catch e {
    message = match e {
      Refusal(refusal) => explain(refusal)
      journal.Unreadable(_) => ".words-today/history is damaged, or is from a later version. Restore it from a backup, or move it away to start again"
      home.InUse(_) => "this folder is already being counted. Use `show` to see its figures"
      home.FolderGone(_) => "the manuscript's folder was moved or removed"
      schedule.TooLate(_) => {
        return cli.report(cli.invalid("words-today", "the schedule would run past the year 9999"))
      }
      io.Error(failure) => failure.unquoted()
      zone.UnknownZone(unknown) => "{unknown}"
    }

    io.report(1, "words-today: {system.unquoted_line(message)}")
  }
}

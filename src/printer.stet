// Runs the watcher with a task of its own for printing. An ordinary print waits for as long as the
// output is stopped, as by Ctrl-S, and a watcher that was waiting there would put no session back.
import io
import queue
import tasks
import ./watch_settings { Settings }
import ./watcher

shared port Unprinted = queue.Queue<Text> { handle }

fn unprinted(take request: queue.Request<Text>) -> queue.Response<Text> {
  Unprinted.handle(request)
}

type Queued {}

Queued is Console {
  fn print(self, text: Str) { _ = queue.try_put(unprinted, "{text}\n") }
  fn line(self, line: LogLine) { _ = queue.try_put(unprinted, "{line}\n") }
}

// Stops the watcher if the output is closed, as by `| head`, and then returns false.
pub fn run_watcher(settings: Settings) -> Bool {
  with Unprinted = queue.Queue<Text>.new(Size.max_items()) {
    tasks.cancel_when(
      () => {
        with Console = Queued {} { watcher.run(settings) }
      },
      () => while queue.pop(unprinted) is :ok(text) and write(text) {},
    ) catch e {
      _ = write_the_rest()
      fail e
    }

    write_the_rest()
  }
}

fn write_the_rest() -> Bool { write(queue.drain(unprinted).join("")) }

// Returns false if the output is closed. Whatever else is lost here is still in the log.
fn write(text: Str) -> Bool {
  as_cleanup(() => io.write_stdout(text)) catch e { return e.reason is not :closed }
  true
}

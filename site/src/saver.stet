// Saves a take's sound. A worker makes the file, so the page stays playable meanwhile.
import tasks
import worker
import ./rules/mixdown
import ./rules/takes { Take }

pub var has_failed = false

pub action save(kept: Take) {
  skip if running

  @has_failed = false
  @has_failed = not (await tasks.isolated(() => await download(kept)) catch _ { false })
}

// Returns false if the worker couldn't be loaded.
fn download(kept: Take) -> Bool {
  bytes = await worker.run(() => mixdown.wav(kept)) else return false
  Files.download(Files.from_bytes(mixdown.file_name(kept), "audio/wav", bytes))
  true
}

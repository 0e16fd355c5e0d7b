// Stands in for /bin/sh on a simulated machine. It knows a few commands, each with one fault.
import codec
import io
import tasks
import ./reading
import ./spellings { Spelling }

pub fn main() -> u8 {
  [_, _, line] = Env.args() else panic("expected -c -- LINE")
  run(line) catch e { io.report(99, "{e}") }
}

fn run(line: Str) -> u8 {
  match line.words().list() {
    ["cat"] => while io.read_stdin_chunk() is some(chunk) { io.write_stdout(chunk) }
    // Writes a few bytes at a time, so that characters are divided between reads.
    ["dribble", size] => for piece in io.read_stdin().chunks(number(size)) {
      io.write_stdout(piece)
      _ = tasks.sleep(1ms)
    }
    ["stall-after", size] => {
      io.write_stdout(io.read_stdin().first_items(number(size)))
      _ = tasks.sleep(forever)
    }
    ["ascii"] => io.write_stdout(io.read_stdin().map(byte => if byte < 0x80 { byte } else { '?' }))
    ["replace", from, to] => io.write_stdout(io.read_stdin().replace(from, to))
    ["cut", width] => io.each_stdin_line(record => {
      io.write_stdout(concat([record.first_items(number(width)), "\n"]))
    })
    // Replaces just one syllabic, the first that starts after `size` bytes.
    ["replace-after", size, to] => {
      input = io.read_stdin()
      skipped = min(number(size), input.size)
      at = skipped + input[skipped..].find_or_end(0xe1)
      io.write_stdout(input[..at])
      if at < input.size { io.write_stdout(concat([to, input[at + 3..]])) }
    }
    // If a line's second field starts with a syllabic, puts other bytes in place of its first few.
    ["replace-start", separator, size, hex] => {
      start = codec.from_hex(hex.trim_prefix("0x")) else panic("expected hex")
      records = io.read_stdin().split('\n').map(record => {
        if record.cut_bytes(separator) is (id, some(field)) and field[0] >= 0x80 {
          concat([id, separator, start, field[number(size)..]])
        } else {
          copy record
        }
      })

      io.write_stdout(records.join("\n"))
    }
    // Keeps the first lines, and exits with `code` if there are more.
    ["lines", count, code] => {
      records = io.read_stdin().split('\n').map(record => concat([record, "\n"]))
      io.write_stdout(records.first_items(number(count)).join(""))
      if records.size > number(count) { return u8(number(code)) }
    }
    ["skip-line"] => io.write_stdout(io.read_stdin().cut('\n').1 else "")
    // These pass everything on, and only then go wrong.
    ["hang-after", text] => if copy_input().contains(text) { _ = tasks.sleep(forever) }
    ["fail-after", texts] => {
      input = copy_input()
      if texts.split(',').all(text => input.contains(text)) { return io.report(1, "bad name") }
    }
    ["respell", from, to] => {
      text = reading.read(spelling(from).form, io.read_stdin())
      io.write_stdout(spelling(to).write(text.utf8_lossy()))
    }
    // Hides the tags, until it's run again.
    ["reverse"] => io.write_stdout(io.read_stdin().reversed())
    else => return io.report(127, "not found")
  }

  0
}

fn copy_input() -> List<u8> {
  input = io.read_stdin()
  io.write_stdout(input)
  input
}

fn number(digits: Str) -> Int { digits.to_int() else panic("expected a number") }

fn spelling(name: Str) -> Spelling { Spelling.from_name(name) else panic("expected a spelling") }

// The final budget as a CSV file, for the treasurer's books and the minutes.
import csv
import ../../share/money { signed }
import ../../src/results { AdoptedLine, Entry }

pub fn text_of(lines: [AdoptedLine]) -> Text {
  var sheet = csv.Writer.for_people(',', [:words])
  sheet.write_row(["Line", "Draft", "Change", "Final", "Restricted", "History"])
  for line in lines {
    AdoptedLine { name, drafted, adopted, restricted, history, .. } = line
    story = history.map(sentence_for).join(" ")
    sheet.write_row([name, "{drafted}", "{adopted - drafted}", "{adopted}", "{restricted}", story])
  }

  // Without this mark, Excel misreads the accents and the minus signs.
  "\u{feff}{sheet.take_text()}"
}

fn sentence_for(entry: Entry) -> Text {
  subject = "Amendment {entry.number} ({signed(entry.change)})"
  match entry.fate {
    :applied => "{subject} was applied."
    :defeated => "{subject} didn't pass."
    :left_out(reason) => "{subject} passed, but was left out. {reason}"
  }
}

import ./habit { Visit }

// Reads a record such as "3p 3d 0p": each offer, and then p for pay or d for dash.
pub fn record(text: Str) -> List<Visit> {
  text.words().map(word => Visit {
    offer: Int(word[0] - '0'),
    reply: if word[1] == 'p' { :pay } else { :dash },
  })
}

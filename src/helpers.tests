import ./habit { Visit }

// Reads a record as the game spells it, such as "3+ 3- 0+".
pub fn record(text: Str) -> List<Visit> {
  text.words().map(word => Visit {
    offer: Int(word[0] - '0'),
    reply: if word[1] == '+' { :pay } else { :dash },
  })
}

// A record's replies, with + for pay and - for dash.
pub fn replies_in(visits: [Visit]) -> Text {
  visits.map(visit => if visit.reply == :pay { "+" } else { "-" }).join("")
}

// The offer that a player would expect after these replies, from reading the sentence. It knows
// nothing of patterns or states, so that it can judge whether the words fit the machine.
pub fn offer_in_words(sentence: Str, replies: Str) -> Int {
  numbers = sentence.bytes.filter(byte => byte.is_digit()).map(digit => Int(digit - '0'))
  wording = sentence.replace("0", "#").replace("1", "#").replace("2", "#").replace("3", "#")
  match wording {
    "always #, paid or not" => numbers[0]
    "# at first, # after a payment, # after a dash" =>
      numbers[if replies == "" { 0 } else if replies.ends_with("+") { 1 } else { 2 }]
    "# at first, up toward # if paid, down toward # if not" => {
      var rung = 0
      for reply in replies.bytes {
        rung = (rung + if reply == '+' { 1 } else { -1 }).clamp(-1, 1)
      }

      [numbers[2], numbers[0], numbers[1]][rung + 1]
    }
    else => numbers[if is_second_number_due(wording, replies) { 1 } else { 0 }]
  }
}

fn is_second_number_due(wording: Str, replies: Str) -> Bool {
  (_, since_dash) = replies.cut_last('-')
  dashes_in_a_row = replies.size - (replies.find_last('+') else -1) - 1
  match wording {
    "#, but # after each dash" => replies.ends_with("-")
    "#, but # after each payment" => replies.ends_with("+")
    "#, but # after two dashes in a row" => replies.ends_with("--")
    "#, but # after three dashes in a row" => replies.ends_with("---")
    "#, but # after a dash, until paid twice in a row" => since_dash is some(paid) and paid.size < 2
    // A dash on the visit that's being punished is forgotten too.
    "#, but # once after a dash, and then all is forgotten" => dashes_in_a_row % 2 == 1
    "# until the first dash, and then # for good" => replies.contains("-")
    "# until the second dash, and then # for good" => replies.count("-") >= 2
    "# until the first payment, and then # for good" => replies.contains("+")
    "# to a stranger, and # ever after" => replies != ""
    "# and # by turns, paid or not" => replies.size % 2 == 1
    else => panic("no reading of this sentence: {wording}")
  }
}

// An error or a panic in the console's `Link` stops a call on the spot, perhaps with only some
// packs changed. This gives each pack one last message, so that the stage isn't left that way.

import ./link { Link, Message }
import ./round { Round }

// There's one for each pack, so that an error in sending to one doesn't stop the rest.
unique type LastWord { message: Message } cleanup say(message)

pub unique type LastWords { words: List<LastWord> }

// The round's messages will be sent once if the call is stopped before `withdraw`.
pub fn LastWords.new(round: Round) -> LastWords {
  claim every word in result.words {
    word.message.batch == round.batch
      and word.message.step == round.step
      and round.look.get(word.message.pack) == word.message.levels
  }

  claim every pack, _ in round.look {
    any word in result.words { word.message.pack == pack }
  }

  var words = List<LastWord>()
  for pack, levels in round.look {
    message = Message { pack, batch: round.batch, step: round.step, levels }
    words.push(LastWord { message })
  }

  LastWords { words }
}

pub fn LastWords.withdraw(take self) {
  for word in take @words { word.cancel_cleanup() }
}

fn say(message: Message) {
  claim Link.send.calls.size == 1
  claim before Link.send(sent) { sent == message }

  Link.send(message)
}

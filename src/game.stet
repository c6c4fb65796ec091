// A whole correspondence, a round at a time.
import ./courtship { Courtship, Wish }
import ./letter
import ./post { Delivery, Post }
import ./sweetheart { Sweetheart }

pub type Game { pub readonly post: Post, pub readonly courtship: Courtship, evelyn: Sweetheart }

pub data Round {
  sent: Delivery,
  granted: Wish?,
  reply: Delivery?,  // none if the letter was returned, or left Evelyn nothing to mention
}

pub type Ending = engaged | unfinished | unspoken

pub fn Game.new() -> Game {
  Game { post: Post(), courtship: Courtship(), evelyn: Sweetheart() }
}

// This is none while there's something left to mention.
pub fn Game.ending(self) -> Ending? {
  if not @post.aunt.permitted().is_empty() { return none }
  if @courtship.wish() is none { return :engaged }
  if @courtship.granted > Int(Wish.declaration) { :unfinished } else { :unspoken }
}

pub fn Game.play(edit self, typed: Str) -> Round {
  sent = @post.send(letter.parse(typed))
  granted = @courtship.hear(sent.said.map(said => said.meaning))
  if sent.inspection.verdict == :returned or @ending() is not none {
    return Round { sent, granted, reply: none }
  }

  reply = @post.send(@evelyn.reply(sent, @post))
  Round { sent, granted, reply }
}

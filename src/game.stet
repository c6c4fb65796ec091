// A whole correspondence, a round at a time.
import ./chaperone { Inspection }
import ./code
import ./courtship { Courtship, Wish }
import ./diary { Diary, Entry }
import ./letter
import ./post { Delivery, Post }
import ./sweetheart { Sweetheart }

pub type Game {
  pub readonly post: Post,
  pub readonly courtship: Courtship,
  pub readonly diary: Diary,
  evelyn: Sweetheart,
}

pub data Round {
  sent: Delivery,
  granted: Wish?,
  reply: Delivery?,  // none if the letter was returned, or left Evelyn nothing to mention
  entry: Entry?,     // none if the letter was returned
}

pub type Ending = engaged | unfinished | unspoken

pub fn Game.new() -> Game {
  Game { post: Post(), courtship: Courtship(), diary: Diary(), evelyn: Sweetheart() }
}

// This is none while there's something left to mention.
pub fn Game.ending(self) -> Ending? {
  if not @post.aunt.permitted().is_empty() { return none }
  if @courtship.wish() is none { return :engaged }
  if @courtship.granted > Int(Wish.declaration) { :unfinished } else { :unspoken }
}

pub fn Game.play(edit self, typed: Str) -> Round {
  claim chaperone.forgets_nothing(old @post.aunt, @post.aunt)
  claim code.keeps_meanings(old @post.code, @post.code)

  sent = @post.send(letter.parse(typed))
  if sent.inspection.verdict == :returned {
    return Round { sent, granted: none, reply: none, entry: none }
  }

  granted = @courtship.hear(sent.said.map(said => said.meaning))
  var reply: Delivery? = none, inspections: List<Inspection> = [sent.inspection]
  if @ending() is none {
    delivery = @post.send(@evelyn.reply(sent, @courtship.wanted(), @post))
    inspections.push(delivery.inspection)
    reply = delivery
  }

  Round { sent, granted, reply, entry: @diary.write(inspections, @post.aunt) }
}

// The lines of Aunt Honoria's diary. She never writes a word that she has banned.
import ./lexicon { Lexicon }
import ./subjects { Subject, Topic }

// What she says in its place.
pub fn euphemism(subject: Subject, lexicon: Lexicon) -> Str {
  if lexicon.is_original(subject) { original_euphemism(subject) } else { spare_euphemism(subject) }
}

// The day that it first made her blush.
pub fn incident(subject: Subject, lexicon: Lexicon) -> Str {
  if lexicon.is_original(subject) { original_incident(subject) } else { spare_incident(subject) }
}

table original_euphemism(subject: Subject) -> Str {
  :turnip    => "the round ones"
  :parsnip   => "the long pale ones"
  :cabbage   => "the ones with all the petticoats"
  :potato    => "the ones with eyes"
  :umbrella  => "the article in the hall stand"
  :puddle    => "wet places"
  :cloud     => "things overhead"
  :barometer => "the instrument"
  :galosh    => "outer footwear"
  :scarf     => "neck arrangements"
  :button    => "fastenings"
  :mitten    => "woolen extremities"
  :kettle    => "the vessel"
  :spoon     => "the concave cutlery"
  :muffin    => "buttered matters"
  :loaf      => "bread in the lump"
  :hymn      => "the musical portion"
  :sermon    => "the spoken portion"
  :hassock   => "what one kneels on"
  :curate    => "the lesser clergy"
  :goose     => "the larger fowl"
  :hen       => "the smaller fowl"
  :egg       => "the oval results"
  :feather   => "what birds have on"
}

table original_incident(subject: Subject) -> Str {
  :turnip    => "Mr. Tubb the greengrocer held up one of the round ones and asked if I liked them firm. I colored to the roots of my hair, and bought a lemon."
  :parsnip   => "Cook asked whether I would have the long pale ones dressed or plain. I said dressed, certainly, at all times."
  :cabbage   => "Came upon Mr. Tubb taking the outer leaves off something green, in full view of the street. Could not look away."
  :potato    => "They were sent up at luncheon without their jackets. I did not know where to look, and they have eyes."
  :umbrella  => "Walked home two miles in a downpour, sooner than put the thing up in public."
  :puddle    => "Mr. Tubb offered to help me over a wet place in the High Street. I went round by the gasworks."
  :cloud     => "Looked up, and saw two of them drifting together, quite slowly, over the Methodists. Drew the blinds."
  :barometer => "The instrument in the hall says \"Changeable.\" How dare it. Have turned it to the wall."
  :galosh    => "Found a pair of them in the porch, one leaning on the other. Have put them in separate rooms."
  :scarf     => "Gave up my knitting. It came over me that the thing goes twice round a neck, and stays there."
  :button    => "Counted thirty-two fastenings on my gray silk, and every one of them capable of being undone."
  :mitten    => "It has struck me that in those woolen things the fingers are all in there together."
  :kettle    => "It began by murmuring, and then it grew warmer, and then it sang. I had to leave the kitchen."
  :spoon     => "Opened the cutlery drawer without knocking. I shall not describe how they were lying."
  :muffin    => "The man came down our street with his tray, crying that they were hot. At four in the afternoon!"
  :loaf      => "Cook says that she has left one in a warm place to rise. I have given her a month's notice."
  :hymn      => "Got as far as \"Abide with me,\" thought what I was asking, and sat down."
  :sermon    => "The Vicar said that he would now come to his third point. I was carried out."
  :hassock   => "Prayed standing. It is so very plump, and it gives."
  :curate    => "Young Mr. Pym called about the roof fund. Hid behind the piano until he had gone."
  :goose     => "One of the larger fowl looked at me on the common. It knows."
  :hen       => "They sit about the yard all day, brooding. I believe I know what about."
  :egg       => "Was asked at breakfast how I liked mine, and heard myself whisper, \"Coddled.\""
  :feather   => "Realized at two in the morning what my mattress is stuffed with. Finished the night on the ottoman."
}

// These two serve for whatever word the player has put in a subject's place, so they go only by its
// topic. A place is banned only once, so no two words share one.
table spare_euphemism(subject: Subject) -> Str {
  :turnip    => "the newer produce"
  :parsnip   => "what is sold by the pound"
  :cabbage   => "the other sort"
  :potato    => "those that are in season"
  :umbrella  => "the prevailing conditions"
  :puddle    => "what the wind brings"
  :cloud     => "a certain inclemency"
  :barometer => "the seasonal trouble"
  :galosh    => "the item for repair"
  :scarf     => "what wants a stitch"
  :button    => "plain work"
  :mitten    => "a matter for the draper"
  :kettle    => "the refreshment"
  :spoon     => "what is handed round"
  :muffin    => "the accompaniment"
  :loaf      => "what goes with the best china"
  :hymn      => "a parochial matter"
  :sermon    => "the diocesan question"
  :hassock   => "the verger's concern"
  :curate    => "the ecclesiastical difficulty"
  :goose     => "the farmyard interest"
  :hen       => "the poulterer's line"
  :egg       => "what goes on in the yard"
  :feather   => "the business at the coop"
}

table spare_incident(subject: Subject) -> Str {
  :turnip    => "Mr. Tubb said that he had been keeping something back for me under the counter. I left without my change."
  :parsnip   => "Watched Mr. Tubb weigh some out for Mrs. Ames, and throw in a little extra. And she a widow."
  :cabbage   => "Cook says that they are better for being left to simmer. I said that I supposed we all were, and went to lie down."
  :potato    => "A specimen has taken first prize at the produce show, where anybody may go in and look at it for twopence."
  :umbrella  => "The almanac says that we may expect a good deal of it toward evening. Have put the almanac on a high shelf."
  :puddle    => "The postman observed that it was just the weather for it. I shall collect the letters myself in future."
  :cloud     => "Colonel Bray tells me that he can always feel it coming on, in his knee. I had not asked to hear of his knee."
  :barometer => "The newspaper reports it as widespread in the Midlands, with warm intervals. I have a cousin in the Midlands."
  :galosh    => "Took it up to mend, and found that somebody had already been at the seams. Dropped my needle twice."
  :scarf     => "The dressmaker asked, through a mouthful of pins, whether I should like it let out. I said that it was to be kept in."
  :button    => "It was passed from hand to hand at the sewing circle, and turned inside out. I studied the ceiling."
  :mitten    => "The draper assures me that it will stand any amount of handling. Have closed my account."
  :kettle    => "Mrs. Ames asked across the tea table whether she could tempt me. I upset the milk."
  :spoon     => "It was brought in with the tea, on a doily. The doily only drew attention to it."
  :muffin    => "Colonel Bray helped himself at tea, and then said that he could manage it again. He is seventy."
  :loaf      => "Have told the maid that it is not to appear at tea when we have company. Nor, on reflection, when I am by myself."
  :hymn      => "It came up at the vestry meeting, under Any Other Business. Have asked for my gasp to be left out of the minutes."
  :sermon    => "The parish magazine gives it half a column, with an engraving. Have stopped my subscription."
  :hassock   => "The verger offered to show me where it is kept, once the others had gone. I went home across the graves."
  :curate    => "Have been put down for it at the church bazaar, from two until five, in a tent."
  :goose     => "Went to shut up the poultry, and there it was in the straw. Begged its pardon, and withdrew."
  :hen       => "The poulterer has one in his window, with nothing on it but a ticket. Crossed the road."
  :egg       => "Farmer Dunn says that no poultry yard is contented without one. He then asked after my health."
  :feather   => "Looked it up in the poultry manual, and found that the book falls open at the place."
}

// When the last of a topic is gone.
pub table renunciation(topic: Topic) -> Str {
  :vegetables => "I can no longer order vegetables at all. I stand in Mr. Tubb's shop, coloring, and he brings things until I nod."
  :weather    => "Mrs. Ames remarked that it was turning out wet. I said that I had not come there to be insulted."
  :mending    => "Have locked up the mending basket. We must all simply come apart."
  :tea        => "Tea is discontinued. At four o'clock we sit."
  :parish     => "Have written to the Bishop to say that I cannot attend any more, and that he will know why."
  :poultry    => "Have had a screen put round the poultry. One can still hear them."
}

// Her state of mind, which worsens with every few bans.
pub const moods: List<Text> = [
  "The young people have begun their correspondence. I have a clear head, a new bottle of ink, and nothing on my conscience.",
  "I am perfectly well. It is merely that the house is warm, and that there is so much in it.",
  "Dr. Finch finds my color high, and recommends plain food and fresh air. The man has a mind like a drain.",
  "Slept ill. I had never noticed how many things there are, or how they all seem to be getting at something.",
  "Mr. Tubb has asked if he has offended me. He has very well-kept hands, for a man in roots. I record this merely as evidence.",
  "Read over the young people's letters again, for purposes of vigilance. And again. Nobody ever wrote to me about produce.",
  "There is nothing left. Mr. Tubb came to the door with a marrow that I had not ordered, and stood there, and did not mention it. I said, \"Oh, Albert.\"",
]

// For a day when she had to act, though no subject that's left gave offense.
pub const on_burning = "Was obliged to put a letter on the fire. Read it first, to be certain, and have washed the tongs."

pub const on_striking =
  "Had recourse to the ink today. It is a curious thing that I can still see the words."

// For a letter that gave her nothing to go on.
pub const reassurances: List<Text> = [
  "A very proper exchange. I had no idea that the young cared so much for household matters.",
  "Nothing to object to in today's letters. I went through them twice, in case.",
  "A dull post. I was conscious of something almost like disappointment.",
]

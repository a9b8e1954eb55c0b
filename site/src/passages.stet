// Passages to suggest to a setter. They were written for this game, so nobody knows them by heart,
// and they're full of the lists, numbers and odd words that a memory gets wrong.
pub const passages: List<Text> = [
  "On the third night of the frost, the abbot's grey goose walked into the library, ate half a map of Flanders, and fell asleep behind the second volume of sermons.",
  "Take seven ripe quinces, a spoon of black pepper and the rind of one bitter orange. Boil them slowly in rainwater until the kitchen smells of October, then bury the pot.",
  "The ferryman would accept a copper coin, a clean joke or a pair of dry socks, but he never carried bishops on a Tuesday, and he would not say why.",
  "Turn left at the broken mill, count eleven willows along the northern bank, and knock twice on the green door. If a tall woman answers, ask politely for her brother's ladder.",
  "My aunt left her piano to the postman, her debts to the vicar, and to me a small locked box which hums faintly whenever it is about to rain.",
  "At dawn the lighthouse keeper found nine wet footprints on the stairs, a silver button in the butter, and every clock in the house running four minutes slow.",
  "No citizen shall whistle near the beehives, lend a wheelbarrow after sunset, or teach a magpie the name of the mayor, on pain of sweeping the long bridge until Easter.",
  "The expedition set out with forty mules, two astronomers and a barrel of pickled lemons. It returned in spring with one mule, three astronomers and no explanation whatever.",
]

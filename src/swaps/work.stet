// What the planner's steps cost, in the units of `Draft.work`.
//
// The planner counts its work and doesn't read the clock, so that the same roster always gives the
// same plan. A unit is one look at a number in a list, and most steps just count their looks. These
// weights are rough guesses at the dearer steps, so that a limit takes about as long whichever of
// them a roster needs most. Changing one changes the plans that are cut short.

// For each number in a question about a mix, which is looked up, copied, hashed and compared.
internal const per_question_item = 4

// For each member of a crew and each position, and once more to copy the member's name. Asking
// whether someone is qualified means looking up two texts by their hashes.
internal const per_qualification = 20

// For each offer on a path that has grown. The path is gone through again to look for a repeated
// volunteer and for missing partners, and perhaps to close it.
internal const per_path_item = 4

// For each move that the exact search notes as a choice, by finding the seat and adding it to a
// list.
internal const per_choice = 3

// For each item that gets a new list, since taking and freeing memory costs far more than a look.
internal const per_new_list = 20

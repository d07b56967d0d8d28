import random
import ./samples { against, from_2020, measured_again, plantation }
import ./trees { Rotation }

test "the votes are those of trying each sighting at every degree" (
  seed: u64,
  turned_by: Rotation,
  tolerances: Tolerances,
) {
  var rng = random.new(seed)
  earlier = plantation(edit rng, 3, 1)
  register = earlier.map(from_2020)
  landmarks = Landmarks(against(register, tolerances))
  voters = earlier.map(tree => landmarks.seen_from(measured_again(edit rng, tree, turned_by)))
  for degrees, counted in count_votes(voters) {
    var total = 0.0
    for seen in voters {
      telling = seen.filter(it => it.tells_angles_apart())
      total += telling.map(it => it.vote(degrees)).max_by(vote => vote) else 0
    }

    expect counted == total
  }
}

// One piece of furniture, with every bar that the partner will add and every way it could fall.
import random
import /site/src/physics/film { Film }
import /site/src/physics/fold { collapse }
import /site/src/physics/lawful { has_fallen }
import /site/src/rules/assembly { Assembly }
import /site/src/rules/firm { has_no_flukes }
import ./catalogue { designs }
import ./partner

// `collapses[n]` is what's shown to a player who lets go after n braces.
pub type Round {
  pub readonly assembly: Assembly,
  pub readonly decisive: Size,
  pub readonly collapses: List<Film>,
}
  // It starts out wobbly, and it can be won and can be overshot.
  claim 0 < @decisive < @assembly.braces.size
  claim every n in 0..=@assembly.braces.size { @assembly.is_rigid_after(n) == (n >= @decisive) }
  // Every part that counts as firm, for the shading and for the partner, is rigid by its own bars.
  claim every n in 0..@decisive { has_no_flukes(@assembly.stages[n]) }
  // Until it's rigid, it has a real and sizable motion, and not just the start of one.
  claim @collapses.size == @decisive
  claim every n, film in @collapses {
    film.is_of(@assembly.stages[n]) and has_fallen(@assembly.stages[n].joints, film.ending())
  }

// The same order number always brings the same furniture, with the same bars.
pub fn deal(order: Int, piece: Size) -> Round {
  var rng = random.stream(order, piece)
  loop {
    assembly = partner.plan_braces(designs[piece].unpack(edit rng), edit rng) else continue
    if playable(assembly) is some(round) { return round }
  }
}

fn playable(take assembly: Assembly) -> Round? {
  decisive = try assembly.decisive()
  if not (0 < decisive < assembly.braces.size) { return none }
  if not assembly.stages[..decisive].all(has_no_flukes) { return none }

  var collapses = List<Film>()
  for added in 0..decisive {
    film = try collapse(assembly.stages[added])
    if not film.falls_far() { return none }
    collapses.push(film)
  }

  Round { assembly, decisive, collapses }
}

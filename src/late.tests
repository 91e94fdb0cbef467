// Late hiding and typing that could leave words outside their passage. Each writer signs in before
// the edits that they miss.
import server/scenarios
import ./helpers { sign_in, with_team }

with scenarios

test "a late hide is refused if its text has been cut and pasted elsewhere" {
  with_team("Offer 4bn. Done.", (edit ann) => {
    var di = sign_in("di")
    expect di.delete(0, 11) == "done"
    expect di.insert(5, " Offer 4bn.") == "done"
    expect ann.hide(6, 9, "price") == "conflict"
    expect ann.look() == "Done. Offer 4bn." and di.look() == ann.look()

    expect ann.hide(12, 15, "price") == "done"
    expect di.look() == "Done. Offer █."
  })
}

test "a late hide is refused if just one of its letters has been deleted" {
  with_team("Offer 4bn. Done.", (edit ann) => {
    var di = sign_in("di")
    at = each(6..9)
    expect di.delete(at, at + 1) == "done"
    expect ann.hide(6, 9, "price") == "conflict"
  })
}

test "a late hide is done if the letters that have gone were outside it, or typed since" {
  with_team("Offer 4bn. Done.", (edit ann) => {
    var di = sign_in("di")
    expect di.insert(7, ".5") == "done"
    expect di.delete(0, 6) == "done"
    is_taken_back = each(false, true)
    if is_taken_back { expect di.delete(1, 3) == "done" }

    expect ann.hide(6, 9, "price") == "done"
    expect ann.look() == if is_taken_back { "⟦4bn⟧. Done." } else { "⟦4.5bn⟧. Done." }
  })
}

test "a late hide is done if the letters that have gone were behind its writer's placeholder" {
  with_team("Offer 4bn.", (edit ann) => {
    expect ann.hide(6, 9, "price") == "done"
    var bob = sign_in("bob"), cy = sign_in("cy")
    expect bob.delete(7, 10) == "done"
    expect cy.hide(0, 7, "names") == "done"
    expect ann.look() == "⟦Offer ⟦⟧⟧."
  })
}

// Late edits that could leave words outside their passage. Each writer signs in before the edits
// that they miss.
import server/scenarios
import ./helpers { ann_hides, ann_writes, screen_of, sign_in, with_server }

with scenarios

test "a late hide is refused if its text has been cut and pasted elsewhere" {
  with_server(() => {
    var ann = ann_writes("Offer 4bn. Done.")
    var di = sign_in("di")
    expect di.delete(0, 11) == "done"
    expect di.insert(5, " Offer 4bn.") == "done"
    expect ann.hide(6, 9, "price") == "conflict"
    expect ann.look() == "Done. Offer 4bn." and di.look() == ann.look()

    expect ann.hide(12, 15, "price") == "done"
    expect di.look() == "Done. Offer █."
  })
}

test "a late hide is refused if just one of its letters has been deleted" {
  with_server(() => {
    var ann = ann_writes("Offer 4bn. Done.")
    var di = sign_in("di")
    at = each(6..9)
    expect di.delete(at, at + 1) == "done"
    expect ann.hide(6, 9, "price") == "conflict"
  })
}

test "a late hide is done if the letters that have gone were outside it, or typed since" {
  with_server(() => {
    var ann = ann_writes("Offer 4bn. Done.")
    var di = sign_in("di")
    expect di.insert(7, ".5") == "done"
    expect di.delete(0, 6) == "done"
    is_taken_back = each(false, true)
    if is_taken_back { expect di.delete(1, 3) == "done" }

    expect ann.hide(6, 9, "price") == "done"
    expect ann.look() == if is_taken_back { "⟦4bn⟧. Done." } else { "⟦4.5bn⟧. Done." }
  })
}

test "a late hide is done if the letters that have gone were behind its writer's placeholder" {
  with_server(() => {
    var ann = ann_writes("Offer 4bn.")
    expect ann.hide(6, 9, "price") == "done"
    var bob = sign_in("bob"), cy = sign_in("cy")
    expect bob.delete(7, 10) == "done"
    expect cy.hide(0, 7, "names") == "done"
    expect ann.look() == "⟦Offer ⟦⟧⟧."
  })
}

test "late typing between two new passages is refused, whichever was hidden first" {
  with_server(() => {
    var ann = ann_writes("Acme4bn")
    var writer = sign_in(each("ed", "bob", "cy"))
    if each(true, false) {
      expect ann.hide(4, 7, "price") == "done" and ann.hide(0, 4, "names") == "done"
    } else {
      expect ann.hide(0, 4, "names") == "done" and ann.hide(6, 9, "price") == "done"
    }

    expect writer.insert(4, " Ltd") == "conflict"
    expect ann.look() == "⟦Acme⟧⟦4bn⟧"
  })
}

test "late typing that lands inside both of two new passages is done" {
  with_server(() => {
    var ann = ann_writes("Acme4bn")
    var ed = sign_in("ed")
    expect ann.hide(4, 7, "price") == "done" and ann.hide(0, 9, "names") == "done"
    expect ed.insert(4, "$") == "done"
    expect ann.look() == "⟦Acme⟦$4bn⟧⟧"
  })
}

test "a digit that's typed late in front of a price is refused if it would be left in the open" {
  with_server(() => {
    var ann = ann_writes("Tax 9m.")
    var writer = sign_in(each("bob", "di"))
    expect ann.insert(4, "is ") == "done" and ann.hide(7, 9, "price") == "done"
    expect writer.insert(4, "1") == "conflict"
    expect screen_of("di") == "Tax is █."
  })
}

test "that digit is done if it lands in the passage, or if nothing was hidden" {
  with_server(() => {
    var ann = ann_writes("Tax 9m.")
    var bob = sign_in("bob")
    is_hidden = each(true, false)
    if is_hidden { expect ann.hide(4, 6, "price") == "done" }
    expect ann.insert(4, "is ") == "done"
    expect bob.insert(4, "1") == "done"
    expect ann.look() == if is_hidden { "Tax is ⟦19m⟧." } else { "Tax 1is 9m." }
  })
}

test "a late release is refused if the text right before it has been hidden from its writer" {
  with_server(() => {
    var ann = ann_hides("Acme4bn", 4, 7, "price"), bob = sign_in("bob"), ed = sign_in("ed")
    expect ann.hide(0, 4, "names") == "done"
    expect bob.release(4, 9) == "conflict"
    expect ann.look() == "⟦Acme⟧⟦4bn⟧"
    expect ed.release(4, 9) == "done"
    expect ann.look() == "⟦Acme⟧4bn"
  })
}

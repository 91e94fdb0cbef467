// Crashes, bad disks and restarts (rule 6).
import tasks
import server/scenarios { power_loss, set_disk_fault, wait }
import ./helpers { ann_writes, restart, Setup, sign_in, with_server }

with scenarios

// This runs many times, each with a different crash, power loss or disk fault inside `simulate`.
test "whatever fails, an edit happens whole or not at all, and is kept if anyone was told of it" {
  with_server(() => {
    var ann = sign_in("ann"), di = sign_in("di")
    long = "4".repeat(1_500)  // The passage's marks are in different blocks.
    expect ann.insert(0, "a{long}b") == "done"
    simulate(() => { _ = ann.hide(1, 1_501, "price") })
    was_told = ann.answer() == "done" or di.look() == "a█b"

    var later = sign_in("ann", "later")
    was_saved = later.look() == "a⟦{long}⟧b"
    expect was_saved or (later.look() == "a{long}b" and not was_told)
    expect not (was_saved and ann.answer() == "unavailable")
  })
}

test "an edit that's sent again on a new connection is stale, even after a crash" {
  with_server(() => {
    var ann = sign_in("ann")
    request = `{"type":"insert","at":0,"text":"once","revision":` + "{ann.revision}\}"
    _ = simulate(() => ann.send(request))

    var again = sign_in("ann", "again")
    expect again.send(request) == "stale"
    if again.look() == "" { expect again.insert(0, "once") == "done" }
    expect again.look() == "once"
  })
}

test "an edit that can't be saved is shown to nobody" {
  with_server(() => {
    var ann = sign_in("ann"), di = sign_in("di")
    set_disk_fault(:full)
    expect ann.insert(0, "lost") == "unavailable"
    expect di.look() == ""

    set_disk_fault(:ok)
    expect ann.insert(0, "kept") == "done"
    expect di.look() == "kept"
  })
}

test "an answer that depends on an edit that's still being saved comes after that edit" {
  with_server(() => {
    var ann = ann_writes("abc")
    var pair = [sign_in("bob"), sign_in("di")]
    after_hiding = pair[1].revision + 1
    is_deleting = each(true, false)

    set_disk_fault(:slow(1s))
    tasks.each(edit pair, (index, client) => {
      if index == 0 {
        expect client.hide(0, 3, "price") == "done"
        return
      }

      wait(100ms)
      if is_deleting {
        expect client.delete(0, 3) == "done"
      } else {
        expect client.insert(1, "x") == "conflict"
      }
    })

    last_two = pair[1].received.lines().last_items(2)
    expect last_two[0].starts_with(`{"type":"change","revision":` + "{after_hiding},")
    expect last_two[1].starts_with(if is_deleting { `{"type":"done"` } else { `{"type":"refused"` })

    // The answer's revision stands for "█", and not for "abc".
    expect pair[1].delete(0, 2) == "out_of_range"
    expect ann.look() == "⟦abc⟧"
  })
}

test "passages keep their labels when clearances change between runs" {
  with_server(() => {
    var ann = ann_writes("4bn Acme")
    expect ann.hide(4, 8, "names") == "done"
    expect ann.hide(0, 3, "price") == "done"

    power_loss()
    restart(Setup {
      file: Map.of_pairs([("ann", ["dates"]), ("bob", ["names"]), ("di", ["dates", "names"])]),
      tokens: ["ann", "bob"],
    })

    var demoted = sign_in("ann", "demoted"), bob = sign_in("bob")
    expect demoted.look() == "█ █"
    expect bob.look() == "█ ⟦Acme⟧"
  })
}

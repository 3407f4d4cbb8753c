// Plays drawn changes of name, invitations and new admins on the real server. Each has to succeed
// just when a plain list of accounts says that the name is free.
import calls { Edit }
import random
import server/scenarios { start }
import ./account
import ./lab { id_of, joined, one_of, own_name, signed_in, unordinary }
import ./main { play }
import ./people
import ./state { UserName }

// Each row has the spellings of one name, so the model needn't compare any text.
const spellings: List<List<Text>> = [
  ["Admin", "ADMIN"],
  ["Admin 2", "admin  2", "Admin\u{a0}2"],
  ["Admin 3", " admin 3 "],
  ["Ann", "A\u{200d}nn", "A\u{200b}nn"],
  ["Bo", "bo\u{3164}", "bo\u{ad}"],
  ["Zoë", "ZOE\u{308}"],
  ["Zoe"],
  ["Admin2"],
]

// These are refused even if the name is free.
const odd_spellings: List<Text> = ["A\u{200b}nn", "bo\u{ad}"]

// `name` is a row of `spellings`. Accounts go by the start of their email address.
data Spelled { name: Int, text: Text }
type Accounts = Map<Text, Spelled>

fn spelled(name: Int) -> Spelled { Spelled { name, text: spellings[name][0] } }

type Step = rename | invite | delete_invitation | set_disabled | add_admin

test "an ordinary name is refused just when another account has it" (seed: u32) with scenarios {
  set_time_limit(2m)
  play(() => {
    (admin, ann, _) = (signed_in("admin"), joined("Ann"), joined("Bo"))
    var rng = random.new(seed), accounts = Accounts()
    for (who, name) in [("admin", 0), ("ann", 3), ("bo", 4)] { accounts[who] = spelled(name) }

    for turn in 0..40 {
      name = rng.below(spellings.size)
      wanted = Spelled { name, text: one_of(edit rng, spellings[name]) }
      guest = one_of(edit rng, [Text("cy"), "dee"])
      match one_of(edit rng, Step.all[..] + [Step.rename, :rename, :invite]) {
        :rename => {
          who = one_of(edit rng, [Text("admin"), "ann"])
          client = if who == "ann" { copy ann } else { copy admin }
          change: Edit<UserName> = Edit.of(own_name(client), wanted.text)
          ask_for(edit accounts, who, wanted, () => {
            _ = client.send(Server.account.rename(change))
          })
        }
        :invite => ask_for(edit accounts, guest, wanted, () => {
          admin.send(Server.people.invite(wanted.text, "{guest}@example.com", :researcher))
        })
        :delete_invitation => if accounts.swap_remove(guest) is not none {
          admin.send(Server.people.withdraw(id_of(admin, guest)))
        }
        :set_disabled => admin.send(Server.people.set_disabled(id_of(admin, "bo"), rng.chance(0.5)))
        :add_admin => {
          free =
            [0, 1, 2].first_where(it => accounts.all((_, held) => held.name != it)) else continue
          start(["ADMIN_EMAIL=admin{turn}@example.com"])
          accounts["admin{turn}"] = spelled(free)
        }
      }

      expect admin.send(Server.people.list()).map(it => "{it.email} {it.name}").sorted()
        == accounts.map((who, held) => "{who}@example.com {held.text}").sorted()
    }
  })
}

fn ask_for(edit accounts: Accounts, who: Str, wanted: Spelled, call: fn() fails calls.CallError) {
  if odd_spellings.has(wanted.text) {
    expect call() fails e and e.message == unordinary
    return
  }

  for other, held in accounts {
    if other != who and held.name == wanted.name {
      expect call() fails e and e.message == "Someone here is already called {held.text}."
      return
    }
  }

  call()
  accounts[who] = wanted
}

// Plays drawn invitations, roles and disablings on the real server. Each link has to work just when
// a plain list of accounts says that it does.
import random
import server/scenarios
import ./lab { accept, id_of, invite, joined, one_of, restart, signed_in }
import ./main { play }
import ./people
import ./roles { Role }

// `link` is an index in the list of mailed codes.
data Pending { sender: Text, link: Int }
data Account { role: Role, is_disabled: Bool = false, pending: Pending? = none }

// By the start of each one's email address.
type Accounts = Map<Text, Account>

const senders: List<Text> = ["eve", "mia"]
const guests: List<Text> = ["cy", "dee", "flo", "sam"]

type Step = invite | set_role | set_disabled | delete | follow_link | restart

test "a link works until it's used, replaced or deleted, or its sender is disabled or demoted" (
  seed: u32,
) with scenarios {
  set_time_limit(2m)
  play(() => {
    var rng = random.new(seed), accounts = Accounts(), codes = List<Text>()
    for who in senders {
      _ = joined(who, :admin)
      accounts[who] = Account { role: :admin }
    }

    admin = signed_in("admin")
    for _ in 0..40 {
      (sender, guest) = (one_of(edit rng, senders), one_of(edit rng, guests))
      role = one_of(edit rng, Role.all)
      match one_of(edit rng, Step.all[..] + [Step.invite, :invite, :set_role]) {
        :invite => if may_invite(accounts[sender], accounts.get(guest), role) {
          accounts[guest] = Account { role, pending: Pending { sender, link: codes.size } }
          codes.push(invite(signed_in(sender), guest, role))
        }
        :set_role => {
          who = if accounts.has(guest) and rng.chance(0.3) { guest } else { sender }
          admin.send(Server.people.set_role(id_of(admin, who), role))
          if Int(role) < Int(accounts[who].role) { forget_sent_by(edit accounts, who) }
          accounts[who].role = role
        }
        :set_disabled => {
          is_disabled = rng.chance(0.4)
          admin.send(Server.people.set_disabled(id_of(admin, sender), is_disabled))
          if is_disabled { forget_sent_by(edit accounts, sender) }
          accounts[sender].is_disabled = is_disabled
        }
        :delete => if accounts.get(guest)?.pending is not none {
          admin.send(Server.people.withdraw(id_of(admin, guest)))
          _ = accounts.swap_remove(guest)
        }
        :follow_link => if not codes.is_empty() {
          follow(edit accounts, codes, rng.below(codes.size))
        }
        :restart => restart()
      }

      listed = admin.send(Server.people.list()).filter(it => it.name != "Admin")
      expect listed.map(it => (copy it.name, it.is_invited, it.invited_by else "")).sorted()
        == accounts
          .map((who, held) => (copy who, held.pending is not none, held.pending?.sender else ""))
          .sorted()
    }

    for link in 0..codes.size { follow(edit accounts, codes, link) }
  })
}

fn may_invite(sender: Account, guest: Account?, role: Role) -> Bool {
  if sender.is_disabled or (guest is not none and guest?.pending is none) { return false }
  is_for_researcher = role is :researcher and (guest?.role else :researcher) is :researcher
  sender.role is :admin or (sender.role is :manager and is_for_researcher)
}

fn forget_sent_by(edit accounts: Accounts, sender: Text) {
  accounts.retain((_, held) => held.pending?.sender != sender)
}

fn follow(edit accounts: Accounts, codes: [Text], link: Int) {
  guest = guests.first_where(it => accounts.get(it)?.pending?.link == link)
  expect accept(codes[link]) == (guest is not none)
  if guest is some(who) { accounts[who].pending = none }
}

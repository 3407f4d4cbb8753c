// One person has at most 200 jobs that are waiting or confirmed.
import server/scenarios { TestClient }
import ./account { joined, signed_in }
import ./lab { booth, list_job, open_lab }
import ./main { play }

const refusal = "You can have at most 200 jobs waiting or confirmed. Finish or withdraw one first."

fn list_jobs(person: TestClient, count: Int) {
  for _ in 0..count { _ = list_job(person, "Fan", booth, 0, 100) }
}

fn expect_no_more(person: TestClient) {
  expect list_job(person, "Extra", booth, 0, 100) fails e and e.message == refusal
}

test "nobody lists more than 200 jobs, whatever their role, and others' don't count"
    with scenarios {
  play(() => {
    for person in [open_lab(), joined("Ann"), signed_in("admin")] {
      list_jobs(person, 200)
      expect_no_more(person)
    }
  })
}

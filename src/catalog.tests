import test_tabs { css }
import server/scenarios { wait }
import ./jobs
import ./lab { anechoic, booth, joined, list_job, open_lab, reverb, seen_job }
import ./main { play }

test "the table has every job, and can be sorted, filtered and searched" with scenarios, test_tabs {
  play(() => {
    (_, ann, bo) = (open_lab(), joined("Ann"), joined("Bo"))
    _ = list_job(ann, "Horn", reverb, 100, 80)
    gone = list_job(bo, "mic", anechoic, 9, 10)
    _ = list_job(bo, "Pump", booth, 60, 55)
    bo.send(Server.jobs.withdraw(seen_job(bo, gone)))

    tab = ann.open_tab("/jobs")
    tab.click("All jobs")
    expect tab.texts(css("tbody tr:first-child td"))
      == ["Pump", "3", "Bo", "Booth", "60", "55", "Proposed"]
    views: [(Str, Str)] = [
      ("", "Pump mic Horn"),
      ("sort=title", "Horn mic Pump"),
      ("sort=room", "mic Pump Horn"),
      ("sort=researcher", "Horn mic Pump"),
      ("sort=stage", "Horn Pump mic"),
      ("sort=noise", "mic Pump Horn"),
      ("sort=-tolerance", "Horn Pump mic"),
      ("filter=stage:withdrawn", "mic"),
      ("search=bo+anech", "mic"),
    ]

    for (query, titles) in views {
      tab.visit("/jobs?show=everyone&{query}")
      wait(1s)
      expect tab.texts(css(".row-link")).join(" ") == titles
    }
  })
}

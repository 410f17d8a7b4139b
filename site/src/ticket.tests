// One session that has a freeze of each kind, small enough to work out by hand.
//
//   clock   screen          film        why
//    0-1    waiting         0:00
//    1-5    240p            0:00-0:04
//    5-9    frozen          0:04        720p took 8 s, and 240p would have taken 0.8 s
//    9-13   720p            0:04-0:08
//   13-20   frozen          0:08        a request failed
//   20-22   240p            0:08-0:10   then a jump leaves half of piece 2, and all of piece 3
//   22-24   frozen          0:28        the jump
//   24-26   240p            0:28-0:30
//   26-29   paused          0:30
//   29-30   240p            0:30-0:31   a quarter of piece 7 and all of piece 8 are left waiting
import test_tabs { BrowserTab, open_tab }

pub const ticket = """
  film,Eko Bridge,0:40,4
  note,Ticket 7
  quality,240p,200
  quality,720p,2000
  start,20:00:00
  download,20:00:00,20:00:01,0,240p,100000
  download,20:00:01,20:00:09,1,720p,1000000
  download,20:00:09,20:00:19,2,240p,5000,failed
  download,20:00:19,20:00:20,2,240p,100000
  download,20:00:20,20:00:21,3,240p,100000
  jump,20:00:22,0:28
  download,20:00:22,20:00:24,7,240p,100000
  download,20:00:24,20:00:25,8,240p,100000
  pause,20:00:26
  resume,20:00:29
  end,20:00:30
  """

pub fn open_with(log: Str) -> BrowserTab {
  tab = open_tab("/")
  tab.click("Paste or edit")
  tab.type("Log", log)
  tab.click("Rebuild the session")
  tab
}

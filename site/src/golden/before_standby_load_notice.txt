Notice to the grid operator: Capacity acceptance test

To: Eastern Grid Control
Site: Harrow Fen Storage
Connection point: Harrow Fen 132 kV
Reference: HF-COM-014

During this test, Harrow Fen Storage will draw power from the grid or deliver power to it in these periods, and at no other time.

Step 3.1: Draw 50 MW from 19:00 GMT on Fri 15 Jan 2027 until 20:19 GMT on Fri 15 Jan 2027 (65.217 MWh).

Step 3.3: Deliver 50 MW from 21:19 GMT on Fri 15 Jan 2027 until 23:07 GMT on Fri 15 Jan 2027 (90 MWh).

Step 3.5: Draw 25 MW from 23:37 GMT on Fri 15 Jan 2027 until 01:22 GMT on Sat 16 Jan 2027 (43.478 MWh).

In all, the site will draw 108.695 MWh at up to 50 MW, and deliver 90 MWh at up to 50 MW.

Times are by the site's 24-hour clock (Europe/London, UTC+00:00). Power may stop during a period's last minute, once its energy has been reached.

During the test, contact Maya Okafor on 01632 960 214.

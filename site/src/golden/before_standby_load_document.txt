Battery test plan Capacity acceptance test Site Harrow Fen Storage Reference HF-COM-014 Prepared by Maya Okafor
1 Summary 1.1 This plan sets out a test of the battery at Harrow Fen Storage, and gives Eastern Grid Control notice of the power that the test will draw and deliver. 1.2 The test starts at 19:00 GMT on Fri 15 Jan 2027 with the battery at 40%. It takes 6 h 22 min, and finishes at 01:22 GMT on Sat 16 Jan 2027 with the battery at 50%. 0% 50% 100% Deliver 0 MW Draw 19:00 15 Jan 20:00 21:00 22:00 23:00 00:00 16 Jan 01:00 3.1 3.2 3.3 3.4 3.5 Figure 1. Expected charge, and power at the grid connection up to the limit of 50 MW.
2 Basis of calculation 2.1 The usable capacity is 100 MWh, and the power limit at the grid connection is 50 MW in either direction. 2.2 Of the energy drawn while charging, 8% is lost. None is lost at rest or while discharging. 2.3 Power is constant throughout each step, and a step's duration is rounded up to a whole minute. 2.4 Times are by the site's 24-hour clock (Europe/London, UTC+00:00).
3 Procedure 3.1 Charge to full at 50 MW. Record the meter readings before starting. Start 19:00 GMT Fri 15 Jan 2027 Finish 20:19 GMT Fri 15 Jan 2027 Duration 1 h 19 min Expected charge 100% 100 MWh 3.2 Rest for 1 h. Log cell voltages and temperatures. Start 20:19 GMT Fri 15 Jan 2027 Finish 21:19 GMT Fri 15 Jan 2027 Duration 1 h Expected charge 100% 100 MWh 3.3 Discharge to 10% at 50 MW. The owner's engineer is to witness this step. Start 21:19 GMT Fri 15 Jan 2027 Finish 23:07 GMT Fri 15 Jan 2027 Duration 1 h 48 min Expected charge 10% 10 MWh 3.4 Rest for 30 min. Start 23:07 GMT Fri 15 Jan 2027 Finish 23:37 GMT Fri 15 Jan 2027 Duration 30 min Expected charge 10% 10 MWh 3.5 Charge to 50% at 25 MW. Start 23:37 GMT Fri 15 Jan 2027 Finish 01:22 GMT Sat 16 Jan 2027 Duration 1 h 45 min Expected charge 50% 50 MWh
4 Approval 4.1 The test shall not begin until this plan is approved and the notice in section 5 is sent. Approved by Signature Date signed
5 Notice to the grid operator To Eastern Grid Control Site Harrow Fen Storage Connection point Harrow Fen 132 kV Reference HF-COM-014 5.1 During this test, Harrow Fen Storage will draw power from the grid or deliver power to it in these periods, and at no other time. Step Site will From Until Power Energy 3.1 Draw 19:00 GMT Fri 15 Jan 2027 20:19 GMT Fri 15 Jan 2027 50 MW 65.217 MWh 3.3 Deliver 21:19 GMT Fri 15 Jan 2027 23:07 GMT Fri 15 Jan 2027 50 MW 90 MWh 3.5 Draw 23:37 GMT Fri 15 Jan 2027 01:22 GMT Sat 16 Jan 2027 25 MW 43.478 MWh 5.2 In all, the site will draw 108.695 MWh at up to 50 MW, and deliver 90 MWh at up to 50 MW. 5.3 Times are by the site's 24-hour clock (Europe/London, UTC+00:00). Power may stop during a period's last minute, once its energy has been reached. 5.4 During the test, contact Maya Okafor on 01632 960 214.

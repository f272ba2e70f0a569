# Continue Into the Lake

The roads around a reservoir flood and reopen, but the navigation voice has only a survey from 1961 and what drivers have shown it. Two dozen motorists do whatever it says. You run deliveries, report closures (true or not), and tow the motorists out for a fee. Take the amphibious truck straight across, and the voice concludes that there's a road.

## Running it

    stet build
    tmp/main --listen 127.0.0.1:7000

Connect to that port with any line-by-line client, such as nc or telnet, and type `new NAME`. You get a `login` line to keep for next time. The connection isn't encrypted.

The world is saved in the folder `data`, or the one given by `--data`. A minute of the game lasts a second, which `--minute 500ms` would halve.

## Playing
Start with `job` and then `go`. `look` shows the truth about where you are, `map` shows what the voice believes, and `help` lists the rest. This is a dishonest morning, with some lines left out:

    > drive pub
    You reach the Pub.
    > ford chapel
    You hire the amphibious truck for $15, and churn off toward the Chapel (10 min).
    [radio] VOICE: Good news. There is a road between the Chapel and the Pub.
    [radio] Miss Dimmock has continued into the lake on chapel-pub, to the alarm of some ducks.
    VOICE: Your evidence on chapel-pub was contradicted. My trust in you is 40.
    > tow
    You hook up Miss Dimmock, who hands you a damp $25 (8 min).
    > why pub
    VOICE: There is a road between the Chapel and the Pub.
      +35  ann drove it 41 min ago (trust 40: 1 borne out, 1 contradicted)
      -29  the motorists sank on it 6 min ago (one witness, trust 30)
        0  my survey of 1961 shows nothing there
       +6  in all, and I believe in anything above 0

The voice believes in a road when the evidence for it outweighs the evidence against.
- Each witness's latest report or journey on that stretch weighs as much as their trust, and fades to nothing over six hours of the game.
- Your trust starts at 50. Of your last ten reports that someone else's journey checked, each that was borne out adds 5, and each that was contradicted takes 15. It never falls below 5.
- The motorists are one witness, with a trust of 30. The survey weighs 15 for each road on it, and never fades.

## What's proved
- The voice's route is a shortest one over the roads that its evidence favors, and it finds a route whenever there is one. The search always ends.
- It believes in a road just when the survey and the witnesses' weights add up to more than 0. The terrain has no part in that sum.
- That sum has one term for each witness, no larger than their trust. A spoken report replaces what that witness said before, and changes nobody's record. A journey replaces it too, adds no report under another name, and leaves the traveler's own record alone.
- A report never gains weight with age, or loses it for a better record.
- A tow pays $25 to its driver alone, and leaves one motorist fewer in the lake. Handing over a parcel pays only at its address, and uses the parcel up.

The proofs take the store's word for how its tables behave.

The compiler also refuses any call to the terrain from the voice's modules (package.stet). That cash is never negative is checked at run time.

The rest is only tested. That includes how records and the exact weights are worked out, that commands pass the voice the right evidence, that vans and motorists follow its routes, that the text of `why` adds up, signing in, races between players, and recovery from crashes. test/crowd.py runs the built server with 1,000 drivers, and slow/full_valley.sh with 10,000.

## Where things are
| In src/ | |
|-|-|
| atlas, terrain | what everyone knows of the valley, and the truth about it |
| evidence, voice, routes, speech | what the voice has heard, believes, plans and says |
| drivers, driving, parcels, towing | what players do |
| motorists, traffic, clock | what happens by itself |
| commands, views, chart, news, refusal | what players type and see |
| main, talk, accounts, state | the server, and what it saves |

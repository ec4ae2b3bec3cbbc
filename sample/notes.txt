Mei, design notes

Her bread and butter is {jab > jab > cross > sweep}. It should be the first thing that a new player finds, so keep it easy.

Up close she gets {elbow > jab > cross}, and off a knee {knee > sweep}.

With a full meter she can cancel all the way into the big kick: {cross >> palm >> crane_kick}.

Playtesters keep trying {jab > sweep}, and they mash {jab > jab > jab > jab} until it whiffs. Both are meant to fail.

To try: does anything follow the big kick? {crane_kick > jab}

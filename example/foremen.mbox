From al@example.com Mon Jan  4 15:00:00 2027
From: Al Ruiz <al@example.com>
Date: Mon, 4 Jan 2027 10:00:00 -0500
Subject: Hall lights

Panel: LP-1
Circuit: 3
Run: 140 ft, 14 AWG, copper, 8 A, hall lights

From bo@example.com Mon Jan  4 19:30:00 2027
From: Bo Lund <bo@example.com>
Date: Mon, 4 Jan 2027 14:30:00 -0500
Subject: Shop receptacles

Hi Pat,

Panel: LP-1
Circuit: 12
Run: 50 ft, 12 AWG, copper, 0 A, junction box
Run: 30 ft, 14 AWG, copper, 6 A, bench
Run: 45 ft, 14 AWG, copper, 10 A, saw

Thanks, Bo

From al@example.com Tue Jan  5 13:15:00 2027
From: Al Ruiz <al@example.com>
Date: Tue, 5 Jan 2027 08:15:00 -0500
Subject: Re: Hall lights

Pulled it again with heavier wire.

Panel: LP-1
Circuit: 3
Run: 140 ft, 10 AWG, copper, 8 A, hall lights

> Panel: LP-1
> Circuit: 3
> Run: 140 ft, 14 AWG, copper, 8 A, hall lights

From bo@example.com Tue Jan  5 21:00:00 2027
From: Bo Lund <bo@example.com>
Date: Tue, 5 Jan 2027 16:00:00 -0500
Subject: Compressor

Panel: LP-2
Circuit: 1
Run: about 60 ft, 10 AWG, copper, 22 A, compressor


From ann@example.com Mon Jan  4 09:00:00 2027
From: Ann Lee <ann@example.com>
Subject: Summons 1234-5678-2
Message-ID: <a1@example.com>

I'm away from 22 February to 12 March. Could I serve the week of
April 5 instead?

From bo@example.com Mon Jan  4 10:00:00 2027
From: =?utf-8?Q?Bo_N=C3=BA=C3=B1ez?= <bo@example.com>
Subject: Re: Your jury summons
Message-ID: <b1@example.com>
Content-Type: text/html; charset=utf-8

<p>Please defer my service to <b>12 July</b>.</p>
<blockquote>Your summons number is 234567899.</blockquote>

From cy@example.net Tue Jan  5 08:30:00 2027
From: cy@example.net
Subject: Jury duty
Message-ID: <c1@example.net>

Please move summons no. 012345675 to 2027-05-03.

From di@example.com Tue Jan  5 11:15:00 2027
From: Di Shah <di@example.com>
Subject: Summons 345678908
Message-ID: <d1@example.com>

Please defer me. I have exams until 19 March.

From ann@example.com Wed Jan  6 17:45:00 2027
From: Ann Lee <ann@example.com>
Subject: Re: Summons 1234-5678-2
Message-ID: <a2@example.com>

On second thoughts, I'd prefer 3 May.


You are held dear.
Come in and get warm.
The kettle is on.
I saved you a seat.
You did enough today.
Go gently, my friend.
Spring is on its way.
Rest is useful too.
You belong here.
I'm glad of you.
Small steps count.
Wrap up warm, love.
There is still time.
You make good days.
Stay for supper.
Your laugh is a gift.
Take the long way.
The light is left on.
Tomorrow is soft.
You are not a bother.
Have the last scone.
We kept your chair.
Bring your muddy dog.
It's good you came.
Even moths need wool.
Hope wears well.
Mend it and carry on.
You warm the room.
Sleep well, dear one.
I knew you could.
Lean on me a while.
Look how far you got!
The world is warmer with you in it.
What is mended is loved twice.
Every stitch was a thought of you.
A dropped stitch is not the end.
May your tea stay hot and your feet dry.
You are worth the good wool.
There is always room by the fire.
Someone is glad that you were born.
Slow work still makes a scarf.
You can unpick it and begin again.
The holes let the kindness through.
I would know your step anywhere.
Winter is long, but so is this scarf.
You need not be perfect to be warm.
Keep a little gentleness for yourself.
Good things are made a row at a time.
Wherever you go, take this hug along.
Tangles give way to patient hands.
Home is wherever they save you soup.
Your kindness has not gone unnoticed.
Old friends are the softest wool.
Nothing made with love is wasted.
The days will lengthen, you'll see.
Ask for help, we like to be asked.
You are stronger than you look, like yarn.
Let the rain come, we have biscuits.
One thread can hold a lot together.
I made it long enough for two.
Thank you for taking the trouble.
May you be found by what you miss.
Even the moths thought you had taste.
Come home when you're ready.

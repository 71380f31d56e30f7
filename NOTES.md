# Notes

## Open questions
SPEC.md is silent on these. Each says what the program does until the owner decides.

- **Should a lost bulletin be sent again?** It isn't. Bulletins have no numbers, since those would
  cost bytes in every packet, so a crew can't tell that one was lost, repeated or overtaken. Put the
  time in the text.
- **Who may publish?** Only those who hold the broker's key, since crews pay for what's published.
- **Who may subscribe?** Anyone who can receive at their own address. Nothing is encrypted or signed
  on the way to a crew, so someone who can forge the broker's address can forge a bulletin.
- **What is "net"?** The bytes that coded copies saved, less every offer and the confirmation that it
  asks for, with their IP and UDP headers. Subscribing and keeping a session alive aren't counted,
  since a broker without codes needs those too.

## Rules that must always hold
1. Every bulletin that reaches me reads exactly as it was published, whatever was lost, repeated or
   reordered before it.
2. The broker never uses a code that I haven't confirmed.
3. A code never changes its meaning during my session.
4. My copy of a bulletin is never longer than the plain one.
5. No shorter spelling could have been made from the codes that I've confirmed.
6. The savings that are reported count what it cost to teach me the codes.
7. A stranger can't run up my bill, by publishing, by replaying a packet or by subscribing in my name.

## Other rules

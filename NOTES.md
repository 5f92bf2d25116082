# Notes

## Open questions
- **Is an orderly close with no `BYE` a cut?** It's what Ctrl-C looks like, and also what some proxies do. It isn't counted, unless the caller then reports that connection as `LOST`.
- **How many cuts make a limit?** Two that agree to within a tenth. Obeying a wrong limit costs a few handovers, while missing a true one costs stalls.
- **Should the connection be encrypted?** SPEC.md doesn't ask for it, so tokens and photos cross the guest network in the clear. TLS would have to go in this server, since a proxy in front of it would hide how connections end.

## Rules that must always hold
1. A limit is never blamed if a connection from that site has since outlived it.
2. A deliberate close, by the caller or by the server, never counts as a cut.
3. Each part is committed once, whichever connection carries it.
4. A finished upload is whole, and a part that was confirmed is never lost.
5. A caller is told to move on before a suspected limit, and not after it.
6. A site can't touch another site's uploads or evidence, and only staff see reports.

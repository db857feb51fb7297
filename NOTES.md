# Notes

## Open questions
- **Closest to what?** SPEC.md doesn't say. Here it's closest to the castle that she promised, and
  not to her latest plan: the more of the castle's parts a project has a use for, the closer it is.
  Ties go by the order of her craft book. So if a lost prop turns up, she goes back toward the castle.
- **Does a prop that's already on the model count as available?** Here it does. It never comes off,
  but a new plan may rename it, so that a tower "was the mast all along". It still plays one part.

## Rules that must always hold
1. The presenter is always making the closest project that she can finish with the props that she
   believes are available.
2. No prop is used twice.
3. She learns that a prop is missing only by looking for it, or by seeing it taken.
4. A stand-in has the shape, or nearly the stickiness, of the prop that it replaces.
5. The puppy never gets away with carrying a prop in the live camera's shot.
6. Whatever has been stolen, once the puppy leaves her alone the show ends, with a finished object
   and every excuse that she made.

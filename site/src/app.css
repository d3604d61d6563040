/* The layouts. Each applies on top of the wider ones, and every style file calls it by its name here.
   A media query can't use a variable, so to move a limit, search the styles for that name. The
   limits in rem grow with the font. test/fonts.py and launch.tests try the widths at their edges.

   Name          Window               What it's for
   Wide          any other            Three columns, with all three panels in view.
   Laptop        45 to 50rem high     The chains are smaller, so their labels are drawn larger.
   Short         under 45rem high     The goal goes, and Deck pulls shares the chains' place.
   Narrow        under 62rem wide     One column, where Deck pulls shares the chains' place too.
   Phone         under 36rem          All is in view at once. The roof is flat, Start is beside
                                      the tools, and the bookmark's buttons are in a popover.
   Small phone   under 24rem          The buttons give up width, so Start has room for its words.
   Small words   under 384px          The tools and the panels' switch have smaller words.
   Small title   under 352px          So has the sign. These two go by pixels, or a larger font
                                      would shrink those words.
   Large font    under 20rem          Only a large font makes a phone this narrow. What shared a
                                      row has its own, and the page scrolls.
   Largest font  under 15rem          The tools take two rows. */

.fair {
  display: grid;
  grid-template:
    "sign  stage gauges" auto
    "brief stage gauges" auto
    "queue stage gauges" 1fr
    "tools stage launch" auto
    / minmax(15rem, 19rem) minmax(0, 56rem) minmax(15rem, 19rem);
  justify-content: center;
  gap: 1rem 0.5rem;
  min-height: 100dvh;
  padding: 1.25rem 1.5rem;
  overflow: clip;
  background: var(--night);
  color: var(--cream);
}

.stage { grid-area: stage; align-self: center; margin-block: -1.25rem }

@media (width < 62rem) { /* Narrow */
  /* The queue is just above the carousel, and the chains are below it. */
  .fair {
    display: flex;
    flex-direction: column;
    justify-content: start;
    gap: 0.55rem;
    padding: 0.7rem max(0.6rem, 50% - 21rem) 1rem;
  }

  .stage { align-self: stretch; margin: -0.4rem -0.5rem }
}

@media (width < 36rem) { /* Phone */
  /* The chains take whatever height is left. */
  .fair {
    display: grid;
    grid-template:
      "sign   sign" auto
      "brief  brief" auto
      "queue  queue" auto
      "stage  stage" auto
      "gauges gauges" minmax(6.8rem, 1fr)
      "launch launch" auto
      / minmax(0, 1fr) auto;
    gap: 0.25rem 0.4rem;
    padding-block: 0.25rem 0.35rem;
  }

  .stage { margin-block: -0.25rem }
}

@media (width < 20rem) { /* Large font */
  .fair { grid-template: "sign" "brief" "queue" "stage" "gauges" 1fr "tools" "launch" / minmax(0, 1fr) }
}

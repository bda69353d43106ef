/* The pixel map, the floor marks and the rental list. */

.picture { position: relative; flex: none; height: min(42dvh, 60vw); margin: 1rem }

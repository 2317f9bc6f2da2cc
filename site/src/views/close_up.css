.close-up { position: relative; flex: 1 0 10rem; margin-top: 0.6rem }
svg { position: absolute; width: 100%; height: 100%; border-radius: 10px }

@media (width < 60rem) { .close-up { display: none } }

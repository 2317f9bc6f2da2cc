.happenings { margin: 0; padding: 0; list-style: none; font-size: 0.92rem; line-height: 1.3 }
li { margin: 0.35rem 0 0; padding-left: 0.55rem; border-left: 3px solid #f2b92f }

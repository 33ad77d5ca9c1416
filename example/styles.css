/* keep */ #outlook a { padding: 0; }

.title  { font-family: Helvetica, Arial, sans-serif; color: #1a1a2e; font-size: 24px; }
.intro  { font-family: Helvetica, Arial, sans-serif; color: #1a1a2e; margin: 0 0 16px; }
.muted  { color: #8a8a99; }
.total  { font-family: Helvetica, Arial, sans-serif; color: #1a1a2e; font-weight: bold; }
.button { font-family: Helvetica, Arial, sans-serif; color: #ffffff; background: #e94560; }

@media (max-width: 600px) {
  .title { font-size: 20px; }
}

.header { padding: 16px 24px; text-align: center; }
.footer { padding: 16px 24px; text-align: center; }

@media (max-width: 600px) {
  .button { display: block; }
}
